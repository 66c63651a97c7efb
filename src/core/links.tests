import ./audition { TeacherNumber }
import ./samples { rated, round_of, unrated }

// A song for each list of teachers, who all score a couple that's seen in no other song.
fn songs_scored_by(panels: [List<TeacherNumber>]) -> List<Round> {
  List.filled_by(panels.size, at => {
    round_of(panels[at].map(teacher => rated(teacher, (2 * at + 1, 2 * at + 2), (5, 5))))
  })
}

test "groups are sorted, and one link joins them, whenever it comes" {
  expect separate_teachers(songs_scored_by([[10, 3], [9], [40, 2], [3, 4]]))
    == [[2, 40], [3, 4, 10], [9]]

  var panels: List<List<TeacherNumber>> = [[1, 2], [3, 4], [5, 6]]
  panels.insert(each(0..=3), [2, 3, 6])
  expect separate_teachers(songs_scored_by(panels)) == []
}

test "a teacher who watches and gives no score links nobody, and is in no group" {
  forgotten = round_of([unrated(1, (3, 4)), unrated(3, (3, 4))])
  expect separate_teachers(songs_scored_by([[1], [2]]) + [forgotten]) == [[1], [2]]
  expect separate_teachers(songs_scored_by([[1]]) + [forgotten]) == []
}

test "either dancer of a couple is a link" {
  couple = each((1, 4), (3, 2))
  expect separate_teachers(songs_scored_by([[1]]) + [round_of([rated(2, couple, (5, 5))])]) == []
}
