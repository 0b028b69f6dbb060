// The lemmas behind `Profile.new` and `layers_meet_exactly`.
part of profile

proof fn order_is_ignored(sorted: [SharedInterval], declared: [SharedInterval]) {
  require is_permutation(sorted, declared)
  claim declares_no_depth_twice(sorted) == declares_no_depth_twice(declared)
  claim every place: Place {
    if is_declared_twice(place, sorted) { is_declared_twice(place, declared) }
  }
}

proof fn gaps_ignore_order(sorted: [Horizon], written: [Horizon]) {
  require is_permutation(sorted, written)
  claim has_no_gap(sorted) == has_no_gap(written)
  claim every place: Place {
    if is_below_a_gap(place, sorted) { is_below_a_gap(place, written) }
  }
}

proof fn overlaps_ignore_order(
  horizons: [Horizon],
  written: [Horizon],
  intervals: [SharedInterval],
  declared: [SharedInterval],
) {
  require is_permutation(horizons, written), is_permutation(intervals, declared)
  claim overlaps_are_declared(horizons, intervals) == overlaps_are_declared(written, declared)
  claim every place: Place {
    if overlaps_undeclared(place, horizons, intervals) {
      overlaps_undeclared(place, written, declared)
    }
  }
}

proof fn rules_ignore_order(
  horizons: [Horizon],
  written: [Horizon],
  intervals: [SharedInterval],
  declared: [SharedInterval],
) {
  require is_permutation(horizons, written), is_permutation(intervals, declared)
  claim if keeps_the_rules(written, declared) { keeps_the_rules(horizons, intervals) }

  gaps_ignore_order(horizons, written)
  overlaps_ignore_order(horizons, written, intervals, declared)
  prove every interval in declared {
    if is_accurate(interval, written) { is_accurate(interval, horizons) }
  }
}

proof fn both_are_named(profile: Profile, i: Int, j: Int, depth: Depth) {
  require 0 <= j < i < profile.horizons.size

  spec a = profile.horizons[i]
  spec b = profile.horizons[j]
  claim if a.span.covers(depth) and b.span.covers(depth) {
    any interval in profile.intervals {
      interval.span.covers(depth) and interval.names(a.label) and interval.names(b.label)
    }
  }
}

proof fn start_is_exact(profile: Profile, i: Int) {
  require 1 <= i < profile.horizons.size

  spec horizons = profile.horizons
  spec top = horizons[i].span.top
  claim ((every j in 0..i { horizons[j].span.bottom <= top })
      and (any j in 0..i { horizons[j].span.bottom == top }))
    or any interval in profile.intervals {
      interval.span.covers(top) and interval.names(horizons[i].label)
    }

  if horizons[..i].find_where(above => above.span.bottom > top) is some(j) {
    // This horizon starts inside an earlier one.
    both_are_named(profile, i, j, top)
  } else {
    // There's no gap, so the depth just above this top is in a horizon, which has to end here.
    prove horizons[0].span.bottom <= top
    prove is_described(horizons, top - 0.01)
  }
}
