// What an organizer decides about an audition: its levels, and how closely dancers are looked at.
import json { Json }

pub const max_dancers = 500
pub const max_teachers = 40
pub const max_rounds = 200

pub type Name = Text
  where not it.is_blank() and it.char_count() <= 80, "must have 1 to 80 characters"

pub type Share = Int where 1 <= it <= 1_000
pub type Headcount = Int where 0 <= it <= max_dancers

// A class. `share` is its part of the dancers, relative to the other levels' shares.
pub data Level is Json {
  name: Name,
  share: Share = 1,
  min_per_role: Headcount = 1,
  max_per_role: Headcount = max_dancers,
} where min_per_role <= max_per_role, "min_per_role can't be more than max_per_role"

// From the lowest level to the highest.
pub type Levels = List<Level>
  where 1 <= it.size <= 20 and has_distinct_names(it), "must be 1 to 20 levels with different names"

fn has_distinct_names(levels: [Level]) -> Bool {
  Set.of(levels.map(level => copy level.name)).size == levels.size
}

pub type PartnerCount = Int where 1 <= it <= 50
pub type TeacherCount = Int where 1 <= it <= max_teachers
pub type CoupleCount = Int where 1 <= it <= 10
pub type SongCount = Int where 1 <= it <= max_rounds

pub data Setup is Json {
  name: Name,
  levels: Levels,
  required_partners: PartnerCount = 3,
  required_teachers: TeacherCount = 2,
  // How many couples one teacher can watch during a song.
  couples_per_teacher: CoupleCount = 4,
  // Someone near a boundary is called back until they've been rated in this many songs.
  max_songs: SongCount = 8,
}

// The position of the level with exactly this name.
pub fn Setup.level_named(self, name: Str) -> Size? {
  @levels.find_where(level => level.name == name)
}
