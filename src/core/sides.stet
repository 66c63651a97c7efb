// Which role each dancer takes in the next round. Settling that first means that someone who
// auditions in both is only ever offered one partner.
import random
import ./audition { Audition, DancerNumber, Entry, Role }
import ./setup { Setup }
import ./standings { Standing, Standings }

// The dancers who would take one role. Those in `helpers` aren't being assessed in any role, and
// dance only if someone who is needs a partner.
pub data Side { assessed: List<DancerNumber> = [], helpers: List<DancerNumber> = [] }

pub fn Side.size(self) -> Size { @assessed.size + @helpers.size }

pub spec fn Side.has(self, dancer: DancerNumber) -> Bool {
  @assessed.has(dancer) or @helpers.has(dancer)
}

pub data Sides { leaders: Side = Side {}, followers: Side = Side {} }

pub fn Sides.side(self, role: Role) -> edit Side {
  if role is :leader { @leaders } else { @followers }
}

// Whether everyone on a side is registered in its role.
pub spec fn Sides.are_registered(self, audition: Audition) -> Bool {
  every role: Role {
    every dancer: DancerNumber {
      not @side(role).has(dancer) or audition.has(Entry { dancer, role })
    }
  }
}

// How many of the assessed dancers in `role` can have a partner. They come before helpers, but one
// place is kept back if someone who lacks partners has already been rated with all of them. That
// includes any who are taking their other role, and can be met in a later round.
pub fn Sides.places(self, role: Role, so_far: Standings, setup: Setup) -> Size {
  (own, other) = (@side(role), @side(role.other()))
  partners =
    own.assessed + other.assessed.filter(dancer => so_far.urgency(Entry { dancer, role }) > 0)
  is_helper_needed = other.assessed.any(dancer => {
    Standing { seen, status, .. } = so_far.entries[Entry { dancer, role: role.other() }]
    status is :needs_seeing
      and partners.all(
        partner => partner == dancer or seen.needs_someone_other_than(partner, setup)
      )
      and own.helpers.any(partner => not seen.needs_someone_other_than(partner, setup))
  })

  other.size() - Int(is_helper_needed)
}

// `due` has those whose turn it is to sit out in `role`, in order. They've been taken off its side.
// Any who are being assessed in the other role move there, if they'd replace a helper or partner
// someone who would sit out too. Returns those who still have a turn off in `role`, in order.
pub fn Sides.cross_over(
  edit self,
  due: [DancerNumber],
  role: Role,
  so_far: Standings,
  setup: Setup,
) -> List<DancerNumber> {
  claim @side(role).helpers == (old self).side(role).helpers
  claim @side(role.other()).helpers == (old self).side(role.other()).helpers
  claim every dancer in @side(role).assessed {
    (old self).side(role).assessed.has(dancer) or due.has(dancer)
  }

  claim every dancer in @side(role.other()).assessed {
    (old self).side(role.other()).assessed.has(dancer)
      or (due.has(dancer) and so_far.urgency(Entry { dancer, role: role.other() }) > 0)
  }

  other = role.other()
  var waiting = copy due
  while waiting.find_where(dancer => so_far.urgency(Entry { dancer, role: other }) > 0)
      is some(at) {
    var after = self
    after.side(other).assessed.push(waiting[at])

    // If nobody else is waiting, there has to be a helper to replace, whose place isn't the kept
    // one.
    if waiting.size == 1 {
      has_room = after.side(other).assessed.size <= after.places(other, so_far, setup)
      if @side(other).helpers.is_empty() or not has_room { break }
    }

    self = after
    _ = waiting.remove(at)

    // The last in line gets the place that this makes.
    if waiting.pop() is some(last) { @side(role).assessed.insert(0, last) }
  }

  due.filter(dancer => not @side(role).assessed.has(dancer))
}

pub fn choose(audition: Audition, so_far: Standings, seed: Int) -> Sides {
  claim result.are_registered(audition)

  // Whoever comes first gets their way. A fixed order can fall in step with the rotation, so that
  // two who need each other are only ever on opposite sides when one of them is about to sit out.
  var order: List<DancerNumber> = List.filled_by(audition.dancers.size, at => at + 1)
  var rng = random.new(seed)
  rng.shuffle(edit order)

  var roles = preferred_roles(order, audition, so_far)
  find_everyone_a_partner(edit roles, audition, so_far)

  var sides = Sides {}
  for dancer in roles.keys().sorted() {
    role = roles[dancer]
    edit side = sides.side(role)
    if so_far.is_assessing(dancer) { side.assessed.push(dancer) } else { side.helpers.push(dancer) }
  }

  sides
}

// Each dancer takes the role in which it's more urgent to see them. If there's no difference, they
// take the one that's short of dancers. Those who have withdrawn are left out.
fn preferred_roles(
  order: [DancerNumber],
  audition: Audition,
  so_far: Standings,
) -> Map<DancerNumber, Role> {
  claim every dancer, role in result { audition.has(Entry { dancer, role }) }

  var roles = Map<DancerNumber, Role>(), undecided = List<DancerNumber>(), counts = [0, 0]
  for dancer in order {
    invariant every each, role in roles { audition.has(Entry { dancer: each, role }) }
    invariant every each in undecided {
      audition.has(Entry { dancer: each, role: :leader })
        and audition.has(Entry { dancer: each, role: :follower })
    }

    choices = audition.dancers[dancer - 1].roles
    urgency = Role.all.map(role => so_far.urgency(Entry { dancer, role }))
    if choices.size == 2 and urgency[0] == urgency[1] {
      undecided.push(dancer)
    } else if choices.max_by(role => urgency[Int(role)]) is some(role) {
      roles[dancer] = role
      counts[Int(role)] += 1
    }
  }

  for dancer in undecided {
    role = Role.all.min_by(role => counts[Int(role)]) else panic("there are two roles")
    roles[dancer] = role
    counts[Int(role)] += 1
  }

  roles
}

// The only partners who are any use to a dancer may have chosen the same side, and would do so
// again in every round. Then one of them crosses over.
fn find_everyone_a_partner(
  edit roles: Map<DancerNumber, Role>,
  audition: Audition,
  so_far: Standings,
) {
  claim if every dancer, role in old roles { audition.has(Entry { dancer, role }) } {
    every dancer, role in roles { audition.has(Entry { dancer, role }) }
  }

  dancers_by_role = Role.all.map(role => audition.dancers_in(role))
  var must_stay = Set<DancerNumber>()
  for dancer in roles.keys() {
    entry = Entry { dancer, role: roles[dancer] }
    if so_far.urgency(entry) == 0 { continue }

    seen = so_far.entries[entry].seen
    other = entry.role.other()
    useful = dancers_by_role[Int(other)].filter(partner => {
      partner != dancer and not seen.needs_someone_other_than(partner, audition.setup)
    })

    partner = useful.first_where(partner => roles[partner] == other)
      else useful.first_where(partner => not must_stay.has(partner))
      else continue
    roles[partner] = other
    must_stay.extend([dancer, partner])
  }
}
