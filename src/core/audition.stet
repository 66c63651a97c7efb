// An audition, apart from its rounds: its setup, who takes part, and whose level has been decided.
import json { Json }
import ./setup { Name, Setup, max_dancers, max_teachers }

// Dancers and teachers are each numbered from 1, in the order that they register. Nobody is ever
// removed, so that the numbers in old rounds keep their meaning.
pub type DancerNumber = Int where 1 <= it <= max_dancers
pub type TeacherNumber = Int where 1 <= it <= max_teachers

pub type Role = leader | follower
pub Role is Json

pub fn Role.other(self) -> Role {
  if self is :leader { :follower } else { :leader }
}

pub type Roles = List<Role>
  where it.size < 2 or (it.size == 2 and it[0] != it[1]), "can't have a role twice"

// A dancer who has no roles has withdrawn.
pub data Dancer { name: Name, roles: Roles }

// `students` has the dancers whom the teacher knows from home, and steps aside for.
pub data Teacher { name: Name, is_watching: Bool, students: Set<DancerNumber> = Set() }

// One dancer in one role. Entries are what is assessed and placed, so someone who auditions in both
// roles has two results.
pub data Entry { dancer: DancerNumber, role: Role }

pub type Reason = Text where it.char_count() <= 200, "must have at most 200 characters"

// The level that the teachers agreed on. It has the level's name, which it follows into a new
// setup.
pub data Decision { level: Name, reason: Reason? = none }
pub Decision is Json { writes_null = true }

pub data Audition {
  setup: Setup,
  dancers: List<Dancer> = [],
  teachers: List<Teacher> = [],
  decisions: Map<Entry, Decision> = Map(),
}
  where dancers.size <= max_dancers
    and teachers.size <= max_teachers
    // A decision is for a role that the dancer has, and a level that the setup has.
    and every entry, decision in decisions {
      entry.dancer <= dancers.size
        and dancers[entry.dancer - 1].roles.has(entry.role)
        and setup.level_named(decision.level) is not none
    }
    // A student is a dancer who has registered.
    and every teacher in teachers {
      every student in teacher.students { student <= dancers.size }
    }

// How a dancer or a teacher is shown to others.
pub data Person is Json { number: Int, name: Text }

pub fn Audition.dancer(self, number: DancerNumber) -> Person {
  Person { number, name: @dancers[number - 1].name }
}

pub fn Audition.teacher(self, number: TeacherNumber) -> Person {
  Person { number, name: @teachers[number - 1].name }
}

// Returns the new dancer's number, or none if there's no room.
pub fn Audition.add_dancer(edit self, take dancer: Dancer) -> DancerNumber? {
  number = try DancerNumber.of(@dancers.size + 1)
  @dancers.push(dancer)
  number
}

// Returns the new teacher's number, or none if there's no room.
// allow(slow-guard): there are at most 20,000 listed students, and saving goes over them too.
pub fn Audition.add_teacher(edit self, take teacher: Teacher) -> TeacherNumber? {
  number = try TeacherNumber.of(@teachers.size + 1)
  @teachers.push(teacher)
  number
}

// Returns false if the new setup lacks a level that someone has been decided into.
pub fn Audition.change_setup(edit self, take setup: Setup) -> Bool {
  claim result == every _, decision in old @decisions {
    any level in setup.levels { level.name == decision.level }
  }

  claim identical(self, Audition { ..old self, setup: if result { setup } else { old @setup } })

  if @decisions.any((_, decision) => setup.level_named(decision.level) is none) { return false }
  @setup = setup
  true
}

// Leaving a role ends its decision.
// allow(slow-guard): there are at most 1,000 decisions, and saving the audition goes over them too.
pub fn Audition.change_dancer(edit self, number: DancerNumber, take dancer: Dancer) {
  require number <= @dancers.size
  claim every entry: Entry {
    @decisions.get(entry) == if @has(entry) { (old @decisions).get(entry) } else { none }
  }

  @decisions.retain((entry, _) => entry.dancer != number or dancer.roles.has(entry.role))
  @dancers[number - 1] = dancer
}

// The position of the level that the entry has been decided into.
pub fn Audition.decided_level(self, entry: Entry) -> Size? {
  @setup.level_named((try @decisions.get(entry)).level)
}

// Whether the dancer is registered in that role.
pub spec fn Audition.has(self, entry: Entry) -> Bool {
  entry.dancer <= @dancers.size and @dancers[entry.dancer - 1].roles.has(entry.role)
}

pub fn Audition.dancers_in(self, role: Role) -> List<DancerNumber> {
  claim every dancer: DancerNumber {
    result.count(each => each == dancer)
      == Int(dancer <= @dancers.size and @dancers[dancer - 1].roles.has(role))
  }

  claim every dancer: DancerNumber { result.has(dancer) == @has(Entry { dancer, role }) }

  var numbers = List<DancerNumber>()
  for at, dancer in @dancers {
    if dancer.roles.has(role) { numbers.push(at + 1) }
  }

  numbers
}

// Leaders come first, and each role goes by number.
pub fn Audition.entries(self) -> List<Entry> {
  claim every entry: Entry { result.has(entry) == @has(entry) }

  @dancers_in(:leader).map(dancer => Entry { dancer, role: :leader })
    + @dancers_in(:follower).map(dancer => Entry { dancer, role: :follower })
}

pub fn Audition.is_student_of(self, teacher: TeacherNumber, dancer: DancerNumber) -> Bool {
  @teachers[teacher - 1].students.has(dancer)
}

// The teachers who could be told to watch `dancer` with at least one of `partners`.
pub fn Audition.teachers_for(
  self,
  dancer: DancerNumber,
  partners: [DancerNumber],
) -> List<TeacherNumber> {
  @watching_teachers().filter(teacher => {
    not @is_student_of(teacher, dancer)
      and partners.any(partner => not @is_student_of(teacher, partner))
  })
}

// Whether each of these dancers is some teacher's student.
pub spec fn Audition.lists_all(self, dancers: Set<DancerNumber>) -> Bool {
  opaque

  every dancer in dancers {
    any teacher in @teachers { teacher.students.has(dancer) }
  }
}

// The dancers for whom all of these teachers step aside. With no teachers, there are none.
pub fn Audition.shared_students(self, teachers: [TeacherNumber]) -> Set<DancerNumber> {
  claim @lists_all(result)

  first = teachers.first() else return Set()
  @teachers[first - 1].students.filter(
    dancer => teachers.all(teacher => @is_student_of(teacher, dancer))
  )
}

pub fn Audition.watching_teachers(self) -> List<TeacherNumber> {
  claim result.size == @teachers.count(teacher => teacher.is_watching)
  claim every number in result {
    number <= @teachers.size and @teachers[number - 1].is_watching
  }

  var numbers = List<TeacherNumber>()
  for at, teacher in @teachers {
    if teacher.is_watching { numbers.push(at + 1) }
  }

  numbers
}
