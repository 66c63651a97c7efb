// Step 1: which role each dancer takes. Settling that first means that someone who auditions in
// both is only ever offered one partner.
part of sides

pub fn choose(audition: Audition, so_far: Standings, rounds: [Round]) -> Sides {
  proved require every entry: Entry { so_far.entries.has(entry) == audition.has(entry) }
  claim result.are_registered(audition)
  claim result.call_everyone(so_far)
  claim result.have_every_helper(audition, so_far)

  // Whoever comes first gets their way. A fixed order can fall in step with the rotation, so that
  // two who need each other are only ever on opposite sides when one of them is about to sit out.
  var order: List<DancerNumber> = List.filled_by(audition.dancers.size, at => at + 1)
  var rng = random.new(rounds.size)
  rng.shuffle(edit order)

  var roles = preferred_roles(order, audition, so_far)
  find_everyone_a_partner(edit roles, audition, so_far, rounds)

  prove every dancer: DancerNumber { dancer > audition.dancers.size or order.has(dancer) }
  prove every dancer: DancerNumber { roles.has(dancer) or not so_far.is_assessing(dancer) }
  prove every entry: Entry { roles.has(entry.dancer) or not audition.has(entry) }
  var sides = Sides {}
  present = roles.keys().sorted()
  proof each_is_listed_once(roles)
  prove every dancer: DancerNumber { present.count_of(dancer) == Int(roles.has(dancer)) }
  for at, dancer in present {
    invariant every each: DancerNumber {
      sides.times_called(each)
        == if so_far.is_assessing(each) { present[..at].count_of(each) } else { 0 }
    }

    invariant every each in present[..at] {
      so_far.is_assessing(each)
        or sides.leaders.helpers.has(each)
        or sides.followers.helpers.has(each)
    }

    invariant every each in sides.leaders.helpers { not so_far.is_assessing(each) }
    invariant every each in sides.followers.helpers { not so_far.is_assessing(each) }

    role = roles[dancer]
    edit side = sides.side(role)
    if so_far.is_assessing(dancer) { side.assessed.push(dancer) } else { side.helpers.push(dancer) }
  }

  sides
}

// Each dancer takes the role in which it's more urgent to see them. If there's no difference, they
// take the one that's short of dancers. Those who have withdrawn are left out.
fn preferred_roles(
  order: [DancerNumber],
  audition: Audition,
  so_far: Standings,
) -> Map<DancerNumber, Role> {
  proved require order.all_distinct(dancer => dancer)
  claim every dancer, role in result { audition.has(Entry { dancer, role }) }
  claim every dancer in order {
    result.has(dancer) or audition.dancers[dancer - 1].roles.is_empty()
  }

  // Nobody who could take either role, whether or not they're a helper, is in one that has two more
  // dancers than the other.
  claim every dancer, role in result {
    not has_no_preference(dancer, audition, so_far)
      or count_in(role, result) <= count_in(role.other(), result) + 1
  }

  var roles = Map<DancerNumber, Role>(), undecided = List<DancerNumber>(), counts = [0, 0]
  for at, dancer in order {
    invariant every each in order[..at] {
      roles.has(each) or undecided.has(each) or audition.dancers[each - 1].roles.is_empty()
    }

    invariant every each, role in roles { audition.has(Entry { dancer: each, role }) }
    invariant every each in undecided {
      audition.has(Entry { dancer: each, role: :leader })
        and audition.has(Entry { dancer: each, role: :follower })
    }

    invariant counts[0] == count_in(:leader, roles) and counts[1] == count_in(:follower, roles)
    invariant every each, _ in roles {
      order[..at].has(each) and not has_no_preference(each, audition, so_far)
    }

    invariant undecided.all_distinct(each => each)
    invariant every each in undecided { order[..at].has(each) and not roles.has(each) }

    choices = audition.dancers[dancer - 1].roles
    urgency = Role.all.map(role => so_far.urgency(Entry { dancer, role }))
    if choices.size == 2 and urgency[0] == urgency[1] {
      undecided.push(dancer)
    } else if choices.max_by(role => urgency[Int(role)]) is some(role) {
      roles[dancer] = role
      counts[Int(role)] += 1
    }
  }

  for at, dancer in undecided {
    invariant every each in order {
      roles.has(each) or undecided[at..].has(each) or audition.dancers[each - 1].roles.is_empty()
    }

    invariant counts[0] == count_in(:leader, roles) and counts[1] == count_in(:follower, roles)
    invariant every each in undecided[at..] { not roles.has(each) }
    invariant every each, role in roles {
      not has_no_preference(each, audition, so_far)
        or counts[Int(role)] <= counts[Int(role.other())] + 1
    }

    role = Role.all.min_by(role => counts[Int(role)]) else panic("there are two roles")
    roles[dancer] = role
    counts[Int(role)] += 1
  }

  roles
}

// The only partners who are any use to a dancer may have chosen the same side, and would do so
// again in every round. Then one of them is switched, but only for someone who has more to lose.
fn find_everyone_a_partner(
  edit roles: Map<DancerNumber, Role>,
  audition: Audition,
  so_far: Standings,
  rounds: [Round],
) {
  claim if every dancer, role in old roles { audition.has(Entry { dancer, role }) } {
    every dancer, role in roles { audition.has(Entry { dancer, role }) }
  }

  claim every dancer: DancerNumber { roles.has(dancer) or not (old roles).has(dancer) }

  // From whoever loses least by being switched to whoever loses most. A switch isn't a turn off, so
  // it sends a dancer toward the front of the queue to sit out. It's therefore best given to
  // someone who is there already, or else two could keep each other from ever dancing the role.
  by_loss = roles.keys().sorted_by(dancer => {
    role = roles[dancer]
    (so_far.urgency(Entry { dancer, role }), rotation.place_in_queue(dancer, role, rounds))
  })

  dancers_by_role = Role.all.map(role => audition.dancers_in(role))
  cannot_wait = cannot_wait_for_helper(so_far, audition.setup)
  var must_stay = Set<DancerNumber>()
  for at, dancer in reverse by_loss {
    entry = Entry { dancer, role: roles[dancer] }
    if so_far.urgency(entry) == 0 { continue }

    standing = so_far.entries[entry]
    other = entry.role.other()
    possible = dancers_by_role[Int(other)].filter(partner => partner != dancer)
    useful = possible.filter(partner => not standing.has_no_use_for(partner, audition.setup))
    preferred = if cannot_wait.has(entry) {
      useful.filter(partner => so_far.urgency(Entry { dancer: partner, role: other }) > 0)
    } else {
      []
    }

    partner = partner_among(preferred, other, roles, by_loss[..at], must_stay)
      else partner_among(useful, other, roles, by_loss[..at], must_stay)
      else continue
    prove possible.has(partner)
    prove audition.has(Entry { dancer: partner, role: other })
    roles[partner] = other
    must_stay.extend([dancer, partner])
  }
}

// The entries that need a partner who is being assessed, if there's a useful one, before a helper.
// No place is kept for a helper while there is, so the helper waits until others are settled. That
// may be for ever, unless any partner will do. So an entry can't wait once it has used up someone
// who is still here, and none can while the lists rule out a partner for anyone who is being
// assessed.
fn cannot_wait_for_helper(so_far: Standings, setup: Setup) -> Set<Entry> {
  var entries = Set<Entry>()
  for entry, standing in so_far.entries {
    if standing.status.urgency == 0 { continue }
    if not standing.ruled_out.is_empty() { return Set.of(so_far.entries.keys()) }

    has_used_one_up = standing.seen.lacks_partners(setup)
      and standing.seen.partners.any(partner => {
        so_far.entries.has(Entry { dancer: partner, role: entry.role.other() })
      })

    if has_used_one_up { entries.add(entry) }
  }

  entries
}

// One of `wanted` who already takes `role`, or else the first in `by_loss` who may be switched to
// it.
fn partner_among(
  wanted: [DancerNumber],
  role: Role,
  roles: Map<DancerNumber, Role>,
  by_loss: [DancerNumber],
  must_stay: Set<DancerNumber>,
) -> DancerNumber? {
  wanted.first_where(partner => roles[partner] == role)
    else by_loss.first_where(partner => not must_stay.has(partner) and wanted.has(partner))
}
