// Why the classes are still right once the decisions are honored.
part of placement

spec fn are_applied(
  before: [Class],
  starting: [List<DancerNumber>],
  audition: Audition,
  role: Role,
) -> Bool {
  before.size == starting.size
    and before.size <= audition.setup.levels.size
    and every at, class in before {
      class.level == audition.setup.levels[at]
        and class.decided == decided_into(at, audition, role)
        and class.undecided == undecided_among(starting[at], audition, role)
    }
}

// Whether each class is its part of `undecided`, and then those who are decided into it.
spec fn are_joined(
  by_level: [List<DancerNumber>],
  undecided: [List<DancerNumber>],
  audition: Audition,
  role: Role,
) -> Bool {
  by_level.size == undecided.size
    and every at, class in by_level { class == undecided[at] + decided_into(at, audition, role) }
}

proof fn undecided_are_kept(
  before: [Class],
  starting: [List<DancerNumber>],
  audition: Audition,
  role: Role,
) {
  require are_applied(before, starting, audition, role)
  claim before.flat_map(class => class.undecided)
    == undecided_among(starting.flat_map(class => class), audition, role)

  if before.is_empty() { return }
  undecided_are_kept(before[..before.size - 1], starting[..before.size - 1], audition, role)
}

proof fn room_is_fit(
  before: [Class],
  starting: [List<DancerNumber>],
  audition: Audition,
  role: Role,
) {
  require are_applied(before, starting, audition, role), before.size == audition.setup.levels.size
  require is_permutation(starting.flat_map(class => class), audition.dancers_in(role))
  require classes.has_room(audition.setup.levels, audition.dancers_in(role).size)
  claim classes.can_take(before, before.flat_map(class => class.undecided).size)
    == fits(audition, role)

  (levels, positions) = (audition.setup.levels, range_list(0, before.size))
  undecided_are_kept(before, starting, audition, role)
  permutation_filter(
    starting.flat_map(class => class),
    audition.dancers_in(role),
    dancer => not audition.decisions.has(Entry { dancer, role }),
  )
  prove before.flat_map(class => class.undecided).size
    == undecided_among(audition.dancers_in(role), audition, role).size
  prove before.sum(class => max(class.level.min_per_role - class.decided.size, 0))
    == positions.sum(at => max(levels[at].min_per_role - decided_into(at, audition, role).size, 0))
  prove before.sum(class => class.level.max_per_role - class.decided.size)
    == positions.sum(at => levels[at].max_per_role - decided_into(at, audition, role).size)
}

proof fn times_in_classes(
  by_level: [List<DancerNumber>],
  undecided: [List<DancerNumber>],
  audition: Audition,
  role: Role,
  dancer: DancerNumber,
) {
  require are_joined(by_level, undecided, audition, role)
  claim by_level.flat_map(class => class).count(each => each == dancer)
    == undecided.flat_map(class => class).count(each => each == dancer) + Int(
      audition.has(Entry { dancer, role })
        and audition.decided_level(Entry { dancer, role }) is some(at)
        and at < by_level.size
    )

  if by_level.is_empty() { return }
  top = by_level.size - 1
  times_in_classes(by_level[..top], undecided[..top], audition, role, dancer)
}

proof fn everyone_is_in_one_class(
  by_level: [List<DancerNumber>],
  undecided: [List<DancerNumber>],
  starting: [List<DancerNumber>],
  audition: Audition,
  role: Role,
) {
  require are_joined(by_level, undecided, audition, role),
    by_level.size == audition.setup.levels.size
  require is_permutation(starting.flat_map(class => class), audition.dancers_in(role))
  require undecided.flat_map(class => class)
    == undecided_among(starting.flat_map(class => class), audition, role)
  claim every dancer: DancerNumber {
    by_level.flat_map(class => class).count(each => each == dancer)
      == Int(audition.has(Entry { dancer, role }))
  } by {
    times_in_classes(by_level, undecided, audition, role, dancer)
    entry = Entry { dancer, role }
    prove starting.flat_map(class => class).count(each => each == dancer)
      == Int(audition.has(entry))

    // They're either once among the undecided, or else decided into one of the levels.
    prove undecided.flat_map(class => class).count(each => each == dancer)
      == Int(audition.has(entry) and not audition.decisions.has(entry))

    // A decision always names one of the levels.
    prove audition.decisions.has(entry)
      == (audition.decided_level(entry) is some(at) and at < by_level.size)
  }
}

proof fn only_registered_are_in(by_level: [List<DancerNumber>], audition: Audition, role: Role) {
  require every dancer: DancerNumber {
    by_level.flat_map(class => class).count(each => each == dancer)
      == Int(audition.has(Entry { dancer, role }))
  }

  claim every class in by_level {
    every dancer in class { audition.dancers_in(role).has(dancer) }
  }
}

proof fn undecided_stay_ranked(
  dancers: [DancerNumber],
  audition: Audition,
  fitted: Estimate,
  role: Role,
) {
  require is_ranked(dancers, fitted, role)
  claim is_ranked(undecided_among(dancers, audition, role), fitted, role)

  if dancers.is_empty() { return }
  undecided_stay_ranked(dancers[..dancers.size - 1], audition, fitted, role)
}

proof fn undecided_keep_order(
  by_level: [List<DancerNumber>],
  undecided: [List<DancerNumber>],
  starting: [List<DancerNumber>],
  audition: Audition,
  fitted: Estimate,
  role: Role,
) {
  require are_joined(by_level, undecided, audition, role)
  require is_ranked(starting.flat_map(class => class), fitted, role)
  require undecided.flat_map(class => class)
    == undecided_among(starting.flat_map(class => class), audition, role)
  claim undecided_follow_abilities(by_level, audition, fitted, role)

  undecided_stay_ranked(starting.flat_map(class => class), audition, fitted, role)
  cutting_keeps_order(undecided, fitted, role)
}

proof fn decided_are_in_their_levels(
  by_level: [List<DancerNumber>],
  undecided: [List<DancerNumber>],
  audition: Audition,
  role: Role,
) {
  require are_joined(by_level, undecided, audition, role),
    by_level.size == audition.setup.levels.size
  claim honors_decisions(by_level, audition, role)
}
