// Replies that only an earlier version's data can bring about, so that no scene can show them.
import /src/core/placement { published_as }
import /src/core/round { Score }
import /src/core/samples { audition_of, leader, rated, round_of }
import /src/core/setup { Level, Setup }

fn three_couples() -> Audition {
  levels = ["Low", "Mid", "High"].map(name => Level { name })
  audition_of(Setup { name: "Camp", levels, max_songs: 3 }, "LLLFFF", 2)
}

// Leaders 1 to 3 each dance with followers 4 to 6, and two teachers always give the same scores. So
// leaders 1 and 2 tie.
fn three_songs() -> List<Round> {
  scores: [Score; 6] = [5, 5, 3, 7, 5, 6]
  List.filled_by(3, song => round_of([1, 2, 3].flat_map(lead => {
    follow = 4 + (lead + song) % 3
    [1, 2].map(teacher => rated(teacher, (lead, follow), (scores[lead - 1], scores[follow - 1])))
  })))
}

test "a tie that was published the other way round stays so, and isn't a move" {
  (audition, played) = (three_couples(), three_songs())
  published = published_as([[3], [1], [2]], [[5], [6], [4]])

  rows = standings_reply(audition, played, published).leaders
  expect rows.map(row => row.dancer.number) == [1, 2, 3]
  expect rows.map(row => row.level else "none") == ["Mid", "High", "Low"]

  draft = draft_reply(audition, played, published)
  expect draft.classes.map(class => class.leaders.map(person => person.number)) == [[3], [1], [2]]
  expect draft.moves.is_empty()
}

test "beside such a tie, a decision is still a move" {
  var audition = three_couples()
  audition.setup.levels[0].min_per_role = 0
  audition.decisions[leader(3)] = Decision { level: "Mid" }
  published = published_as([[], [1, 3], [2]], [[5], [6], [4]])

  moves = draft_reply(audition, three_songs(), published).moves
  expect moves.map(move => "{move.dancer.number} {move.from} {move.to}") == ["3 Low Mid"]
}
