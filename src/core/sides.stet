// Which role each dancer takes in the next round. Settling that first means that someone who
// auditions in both is only ever offered one partner.
import ./audition { Audition, DancerNumber, Entry, Role }
import ./standings { Standings }

// The dancers who would take one role. Those in `helpers` aren't being assessed in any role, and
// dance only if someone who is needs a partner.
pub data Side { assessed: List<DancerNumber> = [], helpers: List<DancerNumber> = [] }

pub fn Side.size(self) -> Size { @assessed.size + @helpers.size }

pub data Sides { leaders: Side = Side {}, followers: Side = Side {} }

pub fn choose(audition: Audition, so_far: Standings) -> Sides {
  var roles = preferred_roles(audition, so_far)
  find_everyone_a_partner(edit roles, audition, so_far)

  var sides = Sides {}
  for dancer, role in roles {
    edit side = if role is :leader { sides.leaders } else { sides.followers }
    if so_far.is_assessing(dancer) { side.assessed.push(dancer) } else { side.helpers.push(dancer) }
  }

  sides
}

// Each dancer takes the role in which it's more urgent to see them. If there's no difference, they
// take the one that's short of dancers, or else the one that they've been seen in less.
fn preferred_roles(audition: Audition, so_far: Standings) -> Map<DancerNumber, Role> {
  var roles = Map<DancerNumber, Role>(), undecided = List<DancerNumber>(), counts = [0, 0]
  for at, dancer in audition.dancers {
    number: DancerNumber = at + 1
    urgency = Role.all.map(role => so_far.urgency(Entry { dancer: number, role }))
    if dancer.roles.size == 2 and urgency[0] == urgency[1] {
      undecided.push(number)
    } else if dancer.roles.max_by(role => urgency[Int(role)]) is some(role) {
      roles[number] = role
      counts[Int(role)] += 1
    }
  }

  for dancer in undecided {
    role = Role.all.min_by(
      role => (counts[Int(role)], so_far.entries[Entry { dancer, role }].seen.songs.size)
    ) else panic("there are two roles")
    roles[dancer] = role
    counts[Int(role)] += 1
  }

  roles
}

// The only partners who are any use to a dancer may have chosen the same side, and would do so
// again in every round. Then one of them crosses over.
fn find_everyone_a_partner(
  edit roles: Map<DancerNumber, Role>,
  audition: Audition,
  so_far: Standings,
) {
  dancers_by_role = Role.all.map(role => audition.dancers_in(role))
  var must_stay = Set<DancerNumber>()
  for dancer in roles.keys() {
    entry = Entry { dancer, role: roles[dancer] }
    if so_far.urgency(entry) == 0 { continue }

    seen = so_far.entries[entry].seen
    other = entry.role.other()
    useful = dancers_by_role[Int(other)].filter(partner => {
      partner != dancer and not seen.needs_someone_other_than(partner, audition.setup)
    })

    partner = useful.first_where(partner => roles[partner] == other)
      else useful.first_where(partner => not must_stay.has(partner))
      else continue
    roles[partner] = other
    must_stay.extend([dancer, partner])
  }
}
