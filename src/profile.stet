// The rules on how a card's horizons fit together. A Profile can only be made here, and only from
// horizons that keep them.
import ./depths { Depth, Span }
import ./problems { Place, Problem }

pub data Description { color: Text? = none, texture: Text? = none, notes: Text? = none }

pub data Horizon {
  label: Text,
  span: Span,
  description: Description,
  label_place: Place,
  span_place: Place,
}

pub spec fn runs_down(horizons: [Horizon]) -> Bool {
  every i in 0..horizons.size {
    every j in i..horizons.size { horizons[i].span.top <= horizons[j].span.top }
  }
}

pub spec fn is_described(horizons: [Horizon], depth: Depth) -> Bool {
  any horizon in horizons { horizon.span.covers(depth) }
}

// Every depth from the surface to the bottom of any horizon is in some horizon.
pub spec fn has_no_gap(horizons: [Horizon]) -> Bool {
  every horizon in horizons {
    every depth: Depth {
      if 0 <= depth < horizon.span.bottom { is_described(horizons, depth) }
    }
  }
}

pub spec fn has_distinct_labels(horizons: [Horizon]) -> Bool {
  every i in 0..horizons.size {
    every j in 0..horizons.size { i == j or horizons[i].label != horizons[j].label }
  }
}

pub type Profile { pub readonly horizons: List<Horizon> }
  claim runs_down(@horizons)
  claim has_no_gap(@horizons)
  claim has_distinct_labels(@horizons)

pub data Misfit { problems: List<Problem> }

pub fn Profile.new(written: [Horizon]) -> Profile {
  claim succeeds == (has_distinct_labels(written) and has_no_gap(written))
  claim if succeeds { is_permutation(result.horizons, written) }

  horizons = written.sorted_by(horizon => horizon.span.top)
  problems = find_repeated_labels(written) + find_gaps(horizons)
  if not problems.is_empty() { fail Misfit { problems } }
  Profile { horizons }
}

fn find_repeated_labels(horizons: [Horizon]) -> List<Problem> {
  claim result.is_empty() == has_distinct_labels(horizons)

  var problems = List<Problem>(), first_lines = Map<Text, Int>()
  for at, horizon in horizons {
    invariant every label: Text {
      first_lines.has(label) == any i in 0..at { horizons[i].label == label }
    }

    invariant problems.is_empty() == every i in 0..at {
      every j in 0..at { i == j or horizons[i].label != horizons[j].label }
    }

    if first_lines.get(horizon.label) is some(line) {
      message = "the label {horizon.label} is already used on line {line}"
      problems.push(Problem { place: horizon.label_place, message })
    } else {
      first_lines[horizon.label] = horizon.label_place.line
    }
  }

  problems
}

fn find_gaps(horizons: [Horizon]) -> List<Problem> {
  proved require runs_down(horizons)
  claim result.is_empty() == has_no_gap(horizons)

  var problems = List<Problem>(), reached: Depth = 0
  for at, horizon in horizons {
    invariant 0 <= reached
    invariant every above in horizons[..at] { above.span.bottom <= reached }
    invariant reached == 0 or any above in horizons[..at] { above.span.bottom == reached }
    invariant if problems.is_empty() {
      every depth: Depth {
        if 0 <= depth < reached { is_described(horizons, depth) }
      }
    } else {
      not has_no_gap(horizons)
    }

    if horizon.span.top > reached {
      prove not is_described(horizons, reached)
      gap = Span { top: reached, bottom: horizon.span.top }
      message = "gap: no horizon covers {gap} cm, above {horizon.label}"
      problems.push(Problem { place: horizon.span_place, message })
    }

    reached = max(reached, horizon.span.bottom)
  }

  problems
}
