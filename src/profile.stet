// The rules on how a card's horizons fit together. A Profile can only be made here, and only from
// horizons that keep them.
part proofs/profile

import ./depths { Depth, Span, Units }
import ./problems { Place, Problem, Rejected }

pub data Description { color: Text? = none, texture: Text? = none, notes: Text? = none }

// It's wholly on one side of the surface.
pub data Horizon {
  label: Text,
  span: Span,
  description: Description,
  label_place: Place,
  span_place: Place,
} where span.top >= 0 or span.bottom <= 0

pub data Member { label: Text, place: Place }

// A card's declaration that these horizons interfinger across these depths.
pub data SharedInterval { span: Span, members: List<Member>, place: Place } where not span.continues

pub spec fn runs_down(horizons: [Horizon]) -> Bool {
  every i in 0..horizons.size {
    every j in i..horizons.size { horizons[i].span.top <= horizons[j].span.top }
  }
}

pub spec fn intervals_run_down(intervals: [SharedInterval]) -> Bool {
  every i in 0..intervals.size {
    every j in i..intervals.size { intervals[i].span.top <= intervals[j].span.top }
  }
}

pub spec fn is_described(horizons: [Horizon], depth: Depth) -> Bool {
  any horizon in horizons { horizon.span.covers(depth) }
}

// The depth is at or below the surface, or the top of some litter.
spec fn is_in_the_ground(horizons: [Horizon], depth: Depth) -> Bool {
  depth >= 0 or any horizon in horizons { horizon.span.top <= depth }
}

// Every depth from the highest top, or the surface if that's higher, to the bottom of any horizon
// is in some horizon.
pub spec fn has_no_gap(horizons: [Horizon]) -> Bool {
  every horizon in horizons {
    every depth: Depth {
      if is_in_the_ground(horizons, depth) and depth < horizon.span.bottom {
        is_described(horizons, depth)
      }
    }
  }
}

spec fn is_only_litter(horizons: [Horizon]) -> Bool {
  horizons.size > 0 and every horizon in horizons { horizon.span.top < 0 }
}

// The horizon has an open bottom, and another reaches deeper or starts at its floor.
spec fn is_open_too_high(horizon: Horizon, horizons: [Horizon]) -> Bool {
  horizon.span.continues and any other in horizons {
    other.label != horizon.label
      and (other.span.bottom > horizon.span.bottom or other.span.top == horizon.span.bottom)
  }
}

pub spec fn is_open_only_at_the_floor(horizons: [Horizon]) -> Bool {
  every horizon in horizons { not is_open_too_high(horizon, horizons) }
}

pub spec fn has_distinct_labels(horizons: [Horizon]) -> Bool {
  every i in 0..horizons.size {
    every j in 0..horizons.size { i == j or horizons[i].label != horizons[j].label }
  }
}

pub spec fn is_declared(intervals: [SharedInterval], depth: Depth) -> Bool {
  any interval in intervals { interval.span.covers(depth) }
}

spec fn times_declared(intervals: [SharedInterval], depth: Depth) -> Int {
  intervals.count(interval => interval.span.covers(depth))
}

pub spec fn declares_no_depth_twice(intervals: [SharedInterval]) -> Bool {
  every depth: Depth { times_declared(intervals, depth) <= 1 }
}

// Any depth that's in two horizons is in a shared interval.
pub spec fn overlaps_are_declared(horizons: [Horizon], intervals: [SharedInterval]) -> Bool {
  every a in horizons {
    every b in horizons {
      every depth: Depth {
        if a.label != b.label and a.span.covers(depth) and b.span.covers(depth) {
          is_declared(intervals, depth)
        }
      }
    }
  }
}

pub spec fn SharedInterval.names(self, label: Str) -> Bool {
  any member in @members { member.label == label }
}

// The interval names two horizons or more, each once. Those run through all of it, and no other
// horizon reaches into it.
pub spec fn is_accurate(interval: SharedInterval, horizons: [Horizon]) -> Bool {
  members = interval.members
  members.size >= 2
    and (every i in 0..members.size {
      every j in 0..i { members[i].label != members[j].label }
    })
    and (every member in members {
      any horizon in horizons { horizon.label == member.label }
    })
    and every horizon in horizons {
      if interval.names(horizon.label) {
        horizon.span.top <= interval.span.top and interval.span.bottom <= horizon.span.bottom
      } else {
        horizon.span.is_only_a_top()
          or horizon.span.bottom <= interval.span.top
          or interval.span.bottom <= horizon.span.top
      }
    }
}

pub spec fn keeps_the_rules(horizons: [Horizon], intervals: [SharedInterval]) -> Bool {
  has_distinct_labels(horizons)
    and has_no_gap(horizons)
    and not is_only_litter(horizons)
    and is_open_only_at_the_floor(horizons)
    and overlaps_are_declared(horizons, intervals)
    and declares_no_depth_twice(intervals)
    and every interval in intervals { is_accurate(interval, horizons) }
}

pub type Profile {
  pub readonly horizons: List<Horizon>,
  pub readonly intervals: List<SharedInterval>,
}
  claim runs_down(@horizons) and intervals_run_down(@intervals)
  claim keeps_the_rules(@horizons, @intervals)

// The harm that the rules are there to prevent, in the words of SPEC.md.
pub proof fn layers_meet_exactly(profile: Profile) {
  spec horizons = profile.horizons

  // Some horizon starts at the surface.
  claim if horizons.size > 0 {
    any horizon in horizons { horizon.span.top == 0 }
  }

  // Each after the first starts just where those above it end, or else in a shared interval that
  // names it.
  claim every i in 1..horizons.size {
    ((every j in 0..i { horizons[j].span.bottom <= horizons[i].span.top })
        and (any j in 0..i { horizons[j].span.bottom == horizons[i].span.top }))
      or any interval in profile.intervals {
        interval.span.covers(horizons[i].span.top) and interval.names(horizons[i].label)
      }
  } by {
    start_is_exact(profile, i)
  }

  // Two horizons are never at one depth unless a single interval there names them both.
  claim every i in 0..horizons.size {
    every j in 0..i {
      every depth: Depth {
        if horizons[i].span.covers(depth) and horizons[j].span.covers(depth) {
          any interval in profile.intervals {
            interval.span.covers(depth)
              and interval.names(horizons[i].label)
              and interval.names(horizons[j].label)
          }
        }
      }
    }
  } by {
    both_are_named(profile, i, j, depth)
  }
}

// The surveyor never saw what's under an open bottom, so a profile can't describe any depth there.
pub proof fn nothing_is_below_an_open_bottom(profile: Profile, at: Int) {
  require 0 <= at < profile.horizons.size, profile.horizons[at].span.continues

  spec floor = profile.horizons[at].span.bottom
  claim every i, other in profile.horizons {
    i == at or other.span.top < floor and other.span.bottom <= floor
  }

  claim every interval in profile.intervals { interval.span.bottom <= floor }
}

// A horizon such as 85+ adds nothing to the pit but a floor.
pub proof fn a_struck_top_is_the_floor(profile: Profile, at: Int) {
  require 0 <= at < profile.horizons.size, profile.horizons[at].span.is_only_a_top()

  spec horizons = profile.horizons
  spec struck = horizons[at]

  // It starts just where the deepest of the others ends, or at 0 if it's alone.
  claim every other in horizons { other.span.bottom <= struck.span.top }
  claim if horizons.size == 1 {
    struck.span.top == 0
  } else {
    any i, other in horizons { i != at and other.span.bottom == struck.span.top }
  }

  // It's the only open horizon, and it's in no shared interval.
  claim every i, other in horizons { i == at or not other.span.continues }
  claim every interval in profile.intervals { not interval.names(struck.label) }

  if horizons.size > 1 { prove is_described(horizons, struck.span.top - 0.01) }
}

// Whoever adds up a profile's shared intervals counts no depth twice.
pub proof fn no_thickness_is_shared_twice(profile: Profile, i: Int, j: Int) {
  require 0 <= i < j < profile.intervals.size
  claim profile.intervals[i].span.bottom <= profile.intervals[j].span.top

  spec top = profile.intervals[j].span.top
  prove times_declared(profile.intervals, top) <= 1
}

spec fn repeats_a_label(place: Place, horizons: [Horizon]) -> Bool {
  any at, horizon in horizons {
    horizon.label_place == place
      and any earlier in horizons[..at] { earlier.label == horizon.label }
  }
}

spec fn is_below_a_gap(place: Place, horizons: [Horizon]) -> Bool {
  any horizon in horizons {
    horizon.span_place == place
      and is_in_the_ground(horizons, horizon.span.top - 0.01)
      and not is_described(horizons, horizon.span.top - 0.01)
  }
}

spec fn is_litter_on_nothing(place: Place, horizons: [Horizon]) -> Bool {
  is_only_litter(horizons) and any horizon in horizons { horizon.span_place == place }
}

spec fn is_a_false_floor(place: Place, horizons: [Horizon]) -> Bool {
  any horizon in horizons {
    horizon.span_place == place and is_open_too_high(horizon, horizons)
  }
}

spec fn overlaps_undeclared(
  place: Place,
  horizons: [Horizon],
  intervals: [SharedInterval],
) -> Bool {
  any horizon in horizons, other in horizons, depth: Depth {
    horizon.span_place == place
      and other.label != horizon.label
      and horizon.span.covers(depth)
      and other.span.covers(depth)
      and not is_declared(intervals, depth)
  }
}

spec fn is_declared_twice(place: Place, intervals: [SharedInterval]) -> Bool {
  any interval in intervals {
    interval.place == place and times_declared(intervals, interval.span.top) > 1
  }
}

spec fn SharedInterval.has_place(self, place: Place) -> Bool {
  @place == place or any member in @members { member.place == place }
}

// What's typed at this place is a repeated label, the depths of a horizon that's just below a gap,
// in litter with no soil under it, open above the pit's floor or in an undeclared overlap, depths
// that are declared twice, or a part of a declaration that's untrue.
spec fn is_at_fault(place: Place, horizons: [Horizon], intervals: [SharedInterval]) -> Bool {
  repeats_a_label(place, horizons)
    or is_below_a_gap(place, horizons)
    or is_litter_on_nothing(place, horizons)
    or is_a_false_floor(place, horizons)
    or overlaps_undeclared(place, horizons, intervals)
    or is_declared_twice(place, intervals)
    or any interval in intervals {
      interval.has_place(place) and not is_accurate(interval, horizons)
    }
}

// The rules are the same in any units, which only the messages name.
pub fn Profile.new(written: [Horizon], declared: [SharedInterval], units: Units) -> Profile {
  claim succeeds == keeps_the_rules(written, declared)
  claim if succeeds {
    is_permutation(result.horizons, written) and is_permutation(result.intervals, declared)
  }

  claim if fails Rejected(rejected) {
    every problem in rejected.problems { is_at_fault(problem.place, written, declared) }
  }

  // The other checks tell horizons apart by their labels.
  repeats = find_repeated_labels(written)
  if not repeats.is_empty() { fail Rejected { problems: repeats } }

  horizons = written.sorted_by(horizon => horizon.span.top)
  intervals = declared.sorted_by(interval => interval.span.top)
  proof order_is_ignored(intervals, declared)
  proof gaps_ignore_order(horizons, written)
  proof rules_ignore_order(horizons, written, intervals, declared)
  proof overlaps_ignore_order(horizons, written, intervals, declared)

  // The checks that walk down the pit need the sorted lists. The others get them as they were
  // written, so that where several horizons would do, a message names the one that was typed first.
  problems = find_gaps(horizons, units)
    + find_missing_soil(written, units)
    + find_false_floors(written, units)
    + find_overlaps(horizons, intervals, units)
    + declared.filter_map(interval => find_inaccuracy(interval, written, units))
    + find_repeated_depths(intervals, units)
  if not problems.is_empty() { fail Rejected { problems } }
  Profile { horizons, intervals }
}

fn find_repeated_labels(horizons: [Horizon]) -> List<Problem> {
  claim result.is_empty() == has_distinct_labels(horizons)
  claim every problem in result { repeats_a_label(problem.place, horizons) }

  var problems = List<Problem>(), first_lines = Map<Text, Int>()
  for at, horizon in horizons {
    invariant every label: Text {
      first_lines.has(label) == any i in 0..at { horizons[i].label == label }
    }

    if first_lines.get(horizon.label) is some(line) {
      message = "the label {horizon.label} is already used on line {line}"
      problems.push(Problem { place: horizon.label_place, message })
    } else {
      first_lines[horizon.label] = horizon.label_place.line
    }
  }

  problems
}

fn find_gaps(horizons: [Horizon], units: Units) -> List<Problem> {
  proved require runs_down(horizons)
  claim result.is_empty() == has_no_gap(horizons)
  claim every problem in result { is_below_a_gap(problem.place, horizons) }

  first = horizons.first() else return []
  start = min(first.span.top, 0)
  var problems = List<Problem>(), reached = start
  for at, horizon in horizons {
    // No bottom so far is below `reached`.
    invariant every above in horizons[..at] { above.span.bottom <= reached }

    // It's one of those bottoms, or else the start.
    invariant reached == start or any above in horizons[..at] { above.span.bottom == reached }

    // Either all is covered down to here, or a real gap was found.
    invariant if problems.is_empty() {
      every depth: Depth {
        if start <= depth < reached { is_described(horizons, depth) }
      }
    } else {
      not has_no_gap(horizons)
    }

    if horizon.span.top > reached {
      prove not is_described(horizons, reached)
      gap = Span { top: reached, bottom: horizon.span.top }
      message = "gap: no horizon covers {gap.text(units)}, above {horizon.label}"
      problems.push(Problem { place: horizon.span_place, message })
    }

    reached = max(reached, horizon.span.bottom)
  }

  problems
}

// Litter has to lie on a horizon. Where there's one, `find_gaps` sees that the two meet.
fn find_missing_soil(horizons: [Horizon], units: Units) -> List<Problem> {
  claim result.is_empty() == not is_only_litter(horizons)
  claim every problem in result { is_litter_on_nothing(problem.place, horizons) }

  if horizons.any(horizon => horizon.span.top >= 0) { return [] }
  lowest = horizons.max_by(horizon => horizon.span.bottom) else return []
  message =
    "gap: no horizon starts at 0, under {lowest.label}, which is at {lowest.span.text(units)}"
  [Problem { place: lowest.span_place, message }]
}

// Finds each open bottom that has something below it.
fn find_false_floors(horizons: [Horizon], units: Units) -> List<Problem> {
  proved require has_distinct_labels(horizons)
  claim result.is_empty() == is_open_only_at_the_floor(horizons)
  claim every problem in result { is_a_false_floor(problem.place, horizons) }

  deepest = horizons.max_by(horizon => horizon.span.bottom) else return []
  struck = horizons.filter(horizon => horizon.span.top == deepest.span.bottom)
  var problems = List<Problem>()
  for horizon in horizons {
    if not horizon.span.continues { continue }
    below = if horizon.span.bottom < deepest.span.bottom {
      deepest
    } else {
      struck.first_where(other => other.label != horizon.label) else continue
    }

    message = "open bottom: {horizon.label} is at {horizon.span.text(units)}, "
      + "so {below.label}, at {below.span.text(units)}, can't lie below it"
    problems.push(Problem { place: horizon.span_place, message })
  }

  problems
}

fn find_overlaps(horizons: [Horizon], intervals: [SharedInterval], units: Units) -> List<Problem> {
  proved require runs_down(horizons), has_distinct_labels(horizons), intervals_run_down(intervals)
  claim result.is_empty() == overlaps_are_declared(horizons, intervals)
  claim every problem in result { overlaps_undeclared(problem.place, horizons, intervals) }

  if horizons.is_empty() { return [] }

  // Whatever a horizon shares with those before it, it shares with the one that reaches deepest.
  var problems = List<Problem>(), deepest = 0
  for at in 1..horizons.size {
    invariant 0 <= deepest < at
    invariant every i in 0..at { horizons[i].span.bottom <= horizons[deepest].span.bottom }

    above = horizons[deepest]
    horizon = horizons[at]
    if horizon.span.top < above.span.bottom and not horizon.span.is_only_a_top() {
      overlap = Span { top: horizon.span.top, bottom: min(horizon.span.bottom, above.span.bottom) }
      if first_undeclared(overlap, intervals) is some(part) {
        message = "overlap: {horizon.label} and {above.label} both cover {part.text(units)}, "
          + "which isn't declared as shared"
        problems.push(Problem { place: horizon.span_place, message })
      }
    }

    if horizon.span.bottom > above.span.bottom { deepest = at }
  }

  problems
}

// Returns the uppermost part of the overlap that's in no shared interval.
fn first_undeclared(overlap: Span, intervals: [SharedInterval]) -> Span? {
  proved require intervals_run_down(intervals)
  claim if result is some(part) {
    overlap.covers(part.top) and not is_declared(intervals, part.top)
  } else {
    every depth: Depth {
      if overlap.covers(depth) { is_declared(intervals, depth) }
    }
  }

  var reached = overlap.top
  for interval in intervals {
    invariant every depth: Depth {
      if overlap.top <= depth < reached { is_declared(intervals, depth) }
    }

    if interval.span.top > reached {
      return Span { top: reached, bottom: min(interval.span.top, overlap.bottom) }
    }

    reached = max(reached, interval.span.bottom)
    if reached >= overlap.bottom { return none }
  }

  Span { top: reached, bottom: overlap.bottom }
}

fn find_repeated_depths(intervals: [SharedInterval], units: Units) -> List<Problem> {
  proved require intervals_run_down(intervals)
  claim result.is_empty() == declares_no_depth_twice(intervals)
  claim every problem in result { is_declared_twice(problem.place, intervals) }

  if intervals.is_empty() { return [] }

  // Whatever an interval repeats of those before it, it repeats of the one that reaches deepest.
  var problems = List<Problem>(), deepest = 0
  for at in 1..intervals.size {
    invariant 0 <= deepest < at
    invariant every i in 0..at { intervals[i].span.bottom <= intervals[deepest].span.bottom }
    invariant if problems.is_empty() { declares_no_depth_twice(intervals[..at]) }

    above = intervals[deepest]
    span = intervals[at].span
    if span.top < above.span.bottom {
      repeated = Span { top: span.top, bottom: min(span.bottom, above.span.bottom) }
      message =
        "{repeated.text(units)} is declared twice as shared, here and on line {above.place.line}"
      problems.push(Problem { place: intervals[at].place, message })
    }

    if span.bottom > above.span.bottom { deepest = at }
  }

  problems
}

// Returns the first thing that's untrue in a declaration.
fn find_inaccuracy(interval: SharedInterval, horizons: [Horizon], units: Units) -> Problem? {
  claim (result is none) == is_accurate(interval, horizons)
  claim if result is some(problem) { interval.has_place(problem.place) }

  span = interval.span
  if interval.members.size < 2 {
    message = "a shared interval has to name at least two horizons"
    return Problem { place: interval.place, message }
  }

  for at, member in interval.members {
    if interval.members[..at].any(earlier => earlier.label == member.label) {
      return Problem { place: member.place, message: "{member.label} is named twice" }
    }

    if not horizons.any(horizon => horizon.label == member.label) {
      return Problem { place: member.place, message: "this card has no horizon {member.label}" }
    }
  }

  for horizon in horizons {
    if interval.members.first_where(each => each.label == horizon.label) is some(member) {
      if horizon.span.top > span.top or horizon.span.bottom < span.bottom {
        message = "{horizon.label} is at {horizon.span.text(units)}, "
          + "so it can't share all of {span.text(units)}"
        return Problem { place: member.place, message }
      }
    } else if max(horizon.span.top, span.top) < min(horizon.span.bottom, span.bottom) {
      message =
        "{horizon.label}, at {horizon.span.text(units)}, reaches into this interval but isn't named"
      return Problem { place: interval.place, message }
    }
  }

  none
}
