// Which role each dancer takes in the next round. Settling that first means that someone who
// auditions in both is only ever offered one partner.
import random
import ./audition { Audition, DancerNumber, Entry, Role }
import ./rotation
import ./round { Round }
import ./setup { Setup }
import ./standings { Standings }

// The dancers who would take one role. Those in `helpers` aren't being assessed in any role, and
// dance only if someone who is needs a partner.
pub data Side { assessed: List<DancerNumber> = [], helpers: List<DancerNumber> = [] }

pub fn Side.size(self) -> Size { @assessed.size + @helpers.size }

pub spec fn Side.has(self, dancer: DancerNumber) -> Bool {
  @assessed.has(dancer) or @helpers.has(dancer)
}

pub data Sides { leaders: Side = Side {}, followers: Side = Side {} }

pub fn Sides.side(self, role: Role) -> edit Side {
  if role is :leader { @leaders } else { @followers }
}

// Whether everyone on a side is registered in its role.
pub spec fn Sides.are_registered(self, audition: Audition) -> Bool {
  every role: Role {
    every dancer: DancerNumber {
      not @side(role).has(dancer) or audition.has(Entry { dancer, role })
    }
  }
}

// How many times a dancer is among those who are being assessed.
pub spec fn Sides.times_called(self, dancer: DancerNumber) -> Int {
  @leaders.assessed.count_of(dancer) + @followers.assessed.count_of(dancer)
}

// Whether everyone who is being assessed takes one role, and none of them is a helper.
pub spec fn Sides.call_everyone(self, so_far: Standings) -> Bool {
  every dancer: DancerNumber {
    is_helper = @leaders.helpers.has(dancer) or @followers.helpers.has(dancer)
    if so_far.is_assessing(dancer) {
      @times_called(dancer) == 1 and not is_helper
    } else {
      @times_called(dancer) == 0
    }
  }
}

// Whether everyone who is registered, and isn't being assessed, is a helper.
pub spec fn Sides.have_every_helper(self, audition: Audition, so_far: Standings) -> Bool {
  every entry: Entry {
    not audition.has(entry)
      or so_far.is_assessing(entry.dancer)
      or @leaders.helpers.has(entry.dancer)
      or @followers.helpers.has(entry.dancer)
  }
}

// ## Places

// How many of the assessed dancers in `role` can have a partner. They come before helpers, but one
// place is kept back if someone who is being assessed needs a partner other than all of them.
// That includes any who are taking their other role, and can be met in a later round.
pub fn Sides.places(self, role: Role, so_far: Standings, setup: Setup) -> Size {
  claim result == @place_count(role, so_far, setup)

  (own, other) = (@side(role), @side(role.other()))
  partners =
    own.assessed + other.assessed.filter(dancer => so_far.urgency(Entry { dancer, role }) > 0)
  is_helper_needed = other.assessed.any(dancer => {
    standing = so_far.entries[Entry { dancer, role: role.other() }]
    standing.status.urgency > 0
      and partners.all(
        partner => partner == dancer or standing.needs_someone_other_than(partner, setup)
      )
      and own.helpers.any(partner => not standing.needs_someone_other_than(partner, setup))
  })

  other.size() - Int(is_helper_needed)
}

// What `places` returns, in a form that can't panic, for other claims to use.
pub spec fn Sides.place_count(self, role: Role, so_far: Standings, setup: Setup) -> Int {
  @side(role.other()).size() - Int(@keeps_place(role, so_far, setup))
}

pub spec fn Sides.keeps_place(self, role: Role, so_far: Standings, setup: Setup) -> Bool {
  opaque

  claim if result { not @side(role).helpers.is_empty() }

  any dancer in @side(role.other()).assessed {
    so_far.entries.get(Entry { dancer, role: role.other() }) is some(standing)
      and standing.status.urgency > 0
      and (every partner in @side(role).assessed {
        partner == dancer or standing.needs_someone_other_than(partner, setup)
      })
      and (every partner in @side(role.other()).assessed {
        partner == dancer
          or so_far.urgency(Entry { dancer: partner, role }) <= 0
          or standing.needs_someone_other_than(partner, setup)
      })
      and any helper in @side(role).helpers { not standing.needs_someone_other_than(helper, setup) }
  }
}

// Whether the assessed dancers in `role` take all of the other side, apart from a kept place.
pub spec fn Sides.is_full(self, role: Role, so_far: Standings, setup: Setup) -> Bool {
  is_place_kept = any dancer in @side(role.other()).assessed {
    so_far.needs_helper(Entry { dancer, role: role.other() }, setup)
  }

  @side(role.other()).size() <= @side(role).assessed.size + Int(is_place_kept)
}

pub proof fn kept_place_is_needed(
  called: Sides,
  role: Role,
  sitter: DancerNumber,
  so_far: Standings,
  setup: Setup,
) {
  require every dancer: DancerNumber {
    called.times_called(dancer) == Int(so_far.is_assessing(dancer))
  }

  require called.side(role).assessed.has(sitter)
  claim if called.keeps_place(role, so_far, setup) {
    any dancer in called.side(role.other()).assessed {
      so_far.needs_helper(Entry { dancer, role: role.other() }, setup)
    }
  }

  // Everyone who is being assessed in `role` is on one of the sides that `keeps_place` looks at.
  prove every partner: DancerNumber {
    so_far.urgency(Entry { dancer: partner, role }) == 0
      or called.side(role).assessed.has(partner)
      or called.side(role.other()).assessed.has(partner)
  }

  // The sitter is someone else whom they have no use for, which shows why they need the place.
  prove not called.side(role.other()).assessed.has(sitter)

  unfold called.keeps_place(role, so_far, setup)
}

// ## Crossing over

// `due` has those whose turn it is to sit out in `role`, in order. They've been taken off its side.
// Any who also have the other role move there, to partner someone who would sit out too. If they're
// being assessed in it, they may replace a helper instead. Returns those who still have a turn off
// in `role`, in order.
pub fn Sides.cross_over(
  edit self,
  due: [DancerNumber],
  role: Role,
  so_far: Standings,
  setup: Setup,
) -> List<DancerNumber> {
  proved require every dancer: DancerNumber { due.count_of(dancer) + @times_called(dancer) <= 1 }
  claim @gained_only(due, old self, role, so_far)
  claim result.size <= due.size
  claim every dancer: DancerNumber {
    result.has(dancer) == (due.has(dancer) and not @side(role).assessed.has(dancer))
  }

  // Nobody gets a place ahead of someone who is later in line and still sits out.
  claim every sitter in due {
    @times_called(sitter) > 0
      or every dancer in @side(role).assessed { place_in(due, sitter) < place_in(due, dancer) }
  }

  // Each crossing makes a place, except that the last may replace a helper, and leave nobody out.
  claim @has_grown_evenly(old self)
    or ((every dancer in due { @times_called(dancer) > 0 })
      and @side(role.other()).assessed.size <= @place_count(role.other(), so_far, setup))

  // Someone who isn't being assessed in the other role only crosses to make a place, and only once
  // everyone who is has a partner.
  claim @side(role.other()).took_only_assessed(due, role.other(), so_far)
    or (@has_grown_evenly(old self) and @calls_all_assessed(due, role.other(), so_far))

  // Anyone who could have crossed over, and hasn't, had nobody to partner.
  claim @leaves_no_couple_out(due, role, so_far)

  // If they're being assessed in the other role, they had no helper to replace either.
  claim if every dancer: DancerNumber {
    due.count_of(dancer) + (old self).times_called(dancer) == Int(so_far.is_assessing(dancer))
  } {
    every sitter in due {
      @times_called(sitter) > 0
        or so_far.urgency(Entry { dancer: sitter, role: role.other() }) == 0
        or @side(role.other()).helpers.is_empty()
        or @is_full(role.other(), so_far, setup)
    }
  }

  other = role.other()
  var waiting = copy due
  while next_to_cross(waiting, other, so_far) is some(at) {
    invariant @gained_only(due, old self, role, so_far)
    invariant every dancer: DancerNumber {
      waiting.count_of(dancer) + @times_called(dancer)
        == due.count_of(dancer) + (old self).times_called(dancer)
    }

    invariant every j in 0..waiting.size {
      every i in 0..j { place_in(due, waiting[i]) < place_in(due, waiting[j]) }
    }

    invariant every sitter in waiting {
      every dancer in @side(role).assessed { place_in(due, sitter) < place_in(due, dancer) }
    }

    invariant @has_grown_evenly(old self)
      or (waiting.is_empty() and @side(other).assessed.size <= @place_count(other, so_far, setup))

    invariant @side(other).took_only_assessed(due, other, so_far)
      or (@has_grown_evenly(old self)
        and every dancer in waiting { so_far.urgency(Entry { dancer, role: other }) == 0 })

    var after = self
    after.side(other).assessed.push(waiting[at])

    // These steps keep the proof of the first invariant short.
    proof {
      prove waiting.count_of(waiting[at]) > 0
      prove after.gained_only(due, old self, role, so_far)
    }

    // If nobody else is waiting, there has to be a helper to replace, whose place isn't the kept
    // one.
    if waiting.size == 1 {
      has_room = after.side(other).assessed.size <= after.places(other, so_far, setup)
      proof if every dancer: DancerNumber {
        due.count_of(dancer) + (old self).times_called(dancer) == Int(so_far.is_assessing(dancer))
      } {
        kept_place_is_needed(after, other, waiting[at], so_far, setup)
      }

      if @side(other).helpers.is_empty() or not has_room { break }
    }

    self = after
    _ = waiting.remove(at)

    // The last in line gets the place that this makes.
    if waiting.pop() is some(last) { @side(role).assessed.insert(0, last) }
  }

  due.filter(dancer => not @side(role).assessed.has(dancer))
}

// The position in `waiting` of the next who may cross over to `role`. Those who are being assessed
// in it come first. The others only cross while there's someone left for them to partner.
fn next_to_cross(waiting: [DancerNumber], role: Role, so_far: Standings) -> Size? {
  assessed = waiting.find_where(dancer => so_far.urgency(Entry { dancer, role }) > 0)
  if assessed is not none or waiting.size < 2 { return assessed }
  waiting.find_where(dancer => so_far.entries.has(Entry { dancer, role }))
}

// Whether those in `due` who have crossed to this side are all being assessed in its `role`.
pub spec fn Side.took_only_assessed(
  self,
  due: [DancerNumber],
  role: Role,
  so_far: Standings,
) -> Bool {
  every dancer in due {
    not @assessed.has(dancer) or so_far.urgency(Entry { dancer, role }) > 0
  }
}

// Whether those in `due` who are being assessed in `role` are each on a side.
pub spec fn Sides.calls_all_assessed(
  self,
  due: [DancerNumber],
  role: Role,
  so_far: Standings,
) -> Bool {
  every dancer in due {
    @times_called(dancer) > 0 or so_far.urgency(Entry { dancer, role }) == 0
  }
}

// Whether anyone in `due` who sits out, and could have crossed over from `role`, sits out alone.
pub spec fn Sides.leaves_no_couple_out(
  self,
  due: [DancerNumber],
  role: Role,
  so_far: Standings,
) -> Bool {
  every sitter in due {
    @times_called(sitter) > 0
      or not so_far.entries.has(Entry { dancer: sitter, role: role.other() })
      or every dancer in due { dancer == sitter or @times_called(dancer) > 0 }
  }
}

// Whether the sides only differ from `before` by some of those in `due`, who have each joined one.
// It's the other role's only if they audition in that.
pub spec fn Sides.gained_only(
  self,
  due: [DancerNumber],
  before: Sides,
  role: Role,
  so_far: Standings,
) -> Bool {
  other = role.other()
  @leaders.helpers == before.leaders.helpers
    and @followers.helpers == before.followers.helpers
    and every dancer: DancerNumber {
      before.side(role).assessed.count_of(dancer) <= @side(role).assessed.count_of(dancer)
        and before.side(other).assessed.count_of(dancer) <= @side(other).assessed.count_of(dancer)
        and @times_called(dancer) <= before.times_called(dancer) + due.count_of(dancer)
        and (before.side(other).assessed.count_of(dancer) == @side(other).assessed.count_of(dancer)
          or so_far.entries.has(Entry { dancer, role: other }))
    }
}

pub spec fn Sides.has_grown_evenly(self, before: Sides) -> Bool {
  @leaders.size() - before.leaders.size() == @followers.size() - before.followers.size()
}

// Those who aren't in the line come after all who are.
pub spec fn place_in(line: [DancerNumber], dancer: DancerNumber) -> Int {
  line.find(dancer) else line.size
}

// ## Choosing roles

pub fn choose(audition: Audition, so_far: Standings, rounds: [Round]) -> Sides {
  proved require every entry: Entry { so_far.entries.has(entry) == audition.has(entry) }
  claim result.are_registered(audition)
  claim result.call_everyone(so_far)
  claim result.have_every_helper(audition, so_far)

  // Whoever comes first gets their way. A fixed order can fall in step with the rotation, so that
  // two who need each other are only ever on opposite sides when one of them is about to sit out.
  var order: List<DancerNumber> = List.filled_by(audition.dancers.size, at => at + 1)
  var rng = random.new(rounds.size)
  rng.shuffle(edit order)

  var roles = preferred_roles(order, audition, so_far)
  find_everyone_a_partner(edit roles, audition, so_far, rounds)

  prove every dancer: DancerNumber { dancer > audition.dancers.size or order.has(dancer) }
  prove every dancer: DancerNumber { roles.has(dancer) or not so_far.is_assessing(dancer) }
  prove every entry: Entry { roles.has(entry.dancer) or not audition.has(entry) }
  var sides = Sides {}
  present = roles.keys().sorted()
  proof each_is_listed_once(roles)
  prove every dancer: DancerNumber { present.count_of(dancer) == Int(roles.has(dancer)) }
  for at, dancer in present {
    invariant every each: DancerNumber {
      sides.times_called(each)
        == if so_far.is_assessing(each) { present[..at].count_of(each) } else { 0 }
    }

    invariant every each in present[..at] {
      so_far.is_assessing(each)
        or sides.leaders.helpers.has(each)
        or sides.followers.helpers.has(each)
    }

    invariant every each in sides.leaders.helpers { not so_far.is_assessing(each) }
    invariant every each in sides.followers.helpers { not so_far.is_assessing(each) }

    role = roles[dancer]
    edit side = sides.side(role)
    if so_far.is_assessing(dancer) { side.assessed.push(dancer) } else { side.helpers.push(dancer) }
  }

  sides
}

proof fn each_is_listed_once(roles: Map<DancerNumber, Role>) {
  claim every dancer: DancerNumber { roles.keys().count_of(dancer) == Int(roles.has(dancer)) }
}

// Each dancer takes the role in which it's more urgent to see them. If there's no difference, they
// take the one that's short of dancers. Those who have withdrawn are left out.
fn preferred_roles(
  order: [DancerNumber],
  audition: Audition,
  so_far: Standings,
) -> Map<DancerNumber, Role> {
  proved require order.all_distinct(dancer => dancer)
  claim every dancer, role in result { audition.has(Entry { dancer, role }) }
  claim every dancer in order {
    result.has(dancer) or audition.dancers[dancer - 1].roles.is_empty()
  }

  // Nobody who could take either role, whether or not they're a helper, is in one that has two more
  // dancers than the other.
  claim every dancer, role in result {
    not has_no_preference(dancer, audition, so_far)
      or count_in(role, result) <= count_in(role.other(), result) + 1
  }

  var roles = Map<DancerNumber, Role>(), undecided = List<DancerNumber>(), counts = [0, 0]
  for at, dancer in order {
    invariant every each in order[..at] {
      roles.has(each) or undecided.has(each) or audition.dancers[each - 1].roles.is_empty()
    }

    invariant every each, role in roles { audition.has(Entry { dancer: each, role }) }
    invariant every each in undecided {
      audition.has(Entry { dancer: each, role: :leader })
        and audition.has(Entry { dancer: each, role: :follower })
    }

    invariant counts[0] == count_in(:leader, roles) and counts[1] == count_in(:follower, roles)
    invariant every each, _ in roles {
      order[..at].has(each) and not has_no_preference(each, audition, so_far)
    }

    invariant undecided.all_distinct(each => each)
    invariant every each in undecided { order[..at].has(each) and not roles.has(each) }

    choices = audition.dancers[dancer - 1].roles
    urgency = Role.all.map(role => so_far.urgency(Entry { dancer, role }))
    if choices.size == 2 and urgency[0] == urgency[1] {
      undecided.push(dancer)
    } else if choices.max_by(role => urgency[Int(role)]) is some(role) {
      roles[dancer] = role
      counts[Int(role)] += 1
    }
  }

  for at, dancer in undecided {
    invariant every each in order {
      roles.has(each) or undecided[at..].has(each) or audition.dancers[each - 1].roles.is_empty()
    }

    invariant counts[0] == count_in(:leader, roles) and counts[1] == count_in(:follower, roles)
    invariant every each in undecided[at..] { not roles.has(each) }
    invariant every each, role in roles {
      not has_no_preference(each, audition, so_far)
        or counts[Int(role)] <= counts[Int(role.other())] + 1
    }

    role = Role.all.min_by(role => counts[Int(role)]) else panic("there are two roles")
    roles[dancer] = role
    counts[Int(role)] += 1
  }

  roles
}

spec fn has_no_preference(dancer: DancerNumber, audition: Audition, so_far: Standings) -> Bool {
  (leader, follower) = (Entry { dancer, role: :leader }, Entry { dancer, role: :follower })
  audition.has(leader)
    and audition.has(follower)
    and so_far.urgency(leader) == so_far.urgency(follower)
}

spec fn count_in(role: Role, roles: Map<DancerNumber, Role>) -> Int {
  roles.values().count(each => each == role)
}

// The only partners who are any use to a dancer may have chosen the same side, and would do so
// again in every round. Then one of them is switched, but only for someone who has more to lose.
fn find_everyone_a_partner(
  edit roles: Map<DancerNumber, Role>,
  audition: Audition,
  so_far: Standings,
  rounds: [Round],
) {
  claim if every dancer, role in old roles { audition.has(Entry { dancer, role }) } {
    every dancer, role in roles { audition.has(Entry { dancer, role }) }
  }

  claim every dancer: DancerNumber { roles.has(dancer) or not (old roles).has(dancer) }

  // From whoever loses least by being switched to whoever loses most. A switch isn't a turn off, so
  // it sends a dancer toward the front of the queue to sit out. It's therefore best given to
  // someone who is there already, or else two could keep each other from ever dancing the role.
  by_loss = roles.keys().sorted_by(dancer => {
    role = roles[dancer]
    (so_far.urgency(Entry { dancer, role }), rotation.place_in_queue(dancer, role, rounds))
  })

  dancers_by_role = Role.all.map(role => audition.dancers_in(role))
  are_lists_in_the_way = so_far.entries.any((_, standing) => {
    standing.status.urgency > 0 and not standing.out_of_sight.is_empty()
  })

  var must_stay = Set<DancerNumber>()
  for at, dancer in reverse by_loss {
    invariant if every each, role in old roles { audition.has(Entry { dancer: each, role }) } {
      every each, role in roles { audition.has(Entry { dancer: each, role }) }
    }

    entry = Entry { dancer, role: roles[dancer] }
    if so_far.urgency(entry) == 0 { continue }

    standing = so_far.entries[entry]
    other = entry.role.other()
    possible = dancers_by_role[Int(other)].filter(partner => partner != dancer)
    useful =
      possible.filter(partner => not standing.needs_someone_other_than(partner, audition.setup))

    // No place is kept for a helper while a useful partner is being assessed. So the helper waits
    // until others are settled, which may be for ever if they're no use to each other either, or
    // their couples can't be watched.
    may_helper_wait = useful.size < possible.size or are_lists_in_the_way
    preferred = useful.filter(partner => {
      may_helper_wait and so_far.urgency(Entry { dancer: partner, role: other }) > 0
    })

    partner = partner_among(preferred, other, roles, by_loss[..at], must_stay)
      else partner_among(useful, other, roles, by_loss[..at], must_stay)
      else continue
    prove possible.has(partner)
    prove audition.has(Entry { dancer: partner, role: other })
    roles[partner] = other
    must_stay.extend([dancer, partner])
  }
}

// One of `wanted` who already takes `role`, or else the first in `by_loss` who may be switched to
// it.
fn partner_among(
  wanted: [DancerNumber],
  role: Role,
  roles: Map<DancerNumber, Role>,
  by_loss: [DancerNumber],
  must_stay: Set<DancerNumber>,
) -> DancerNumber? {
  wanted.first_where(partner => roles[partner] == role)
    else by_loss.first_where(partner => not must_stay.has(partner) and wanted.has(partner))
}
