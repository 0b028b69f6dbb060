// The lemmas behind `Profile.new` and `layers_meet_exactly`.
part of profile

proof fn order_is_ignored(sorted: [SharedInterval], declared: [SharedInterval]) {
  require is_permutation(sorted, declared)
  claim declares_no_depth_twice(sorted) == declares_no_depth_twice(declared)
  claim every place: Place {
    if is_declared_twice(place, sorted) { is_declared_twice(place, declared) }
  }
}

proof fn both_are_named(profile: Profile, i: Int, j: Int, depth: Depth) {
  require 0 <= j < i < profile.horizons.size

  spec a = profile.horizons[i]
  spec b = profile.horizons[j]
  claim if a.span.covers(depth) and b.span.covers(depth) {
    any interval in profile.intervals {
      interval.span.covers(depth) and interval.names(a.label) and interval.names(b.label)
    }
  }
}

proof fn start_is_exact(profile: Profile, i: Int) {
  require 1 <= i < profile.horizons.size

  spec horizons = profile.horizons
  spec top = horizons[i].span.top
  claim ((every j in 0..i { horizons[j].span.bottom <= top })
      and (any j in 0..i { horizons[j].span.bottom == top }))
    or any interval in profile.intervals {
      interval.span.covers(top) and interval.names(horizons[i].label)
    }

  if horizons[..i].find_where(above => above.span.bottom > top) is some(j) {
    // This horizon starts inside an earlier one.
    both_are_named(profile, i, j, top)
  } else {
    // There's no gap, so the depth just above this top is in a horizon, which has to end here.
    prove horizons[0].span.bottom <= top
    prove is_described(horizons, top - 0.01)
  }
}
