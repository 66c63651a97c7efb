// Replies that only an earlier version's data can bring about, so that no scene can show them.
import /src/core/placement { published_as }
import /src/core/round { Round, Score }
import /src/core/samples { audition_of, rated, round_of }
import /src/core/setup { Level, Setup }

// Leaders 1 to 3 each dance with followers 4 to 6, and two teachers always give the same scores.
fn three_songs(scores: [Score]) -> List<Round> {
  List.filled_by(3, song => round_of([1, 2, 3].flat_map(lead => {
    follow = 4 + (lead + song) % 3
    [1, 2].map(teacher => rated(teacher, (lead, follow), (scores[lead - 1], scores[follow - 1])))
  })))
}

test "a tie that was published the other way round stays so, and isn't a move" {
  levels = ["Low", "Mid", "High"].map(name => Level { name })
  audition = audition_of(Setup { name: "Camp", levels, max_songs: 3 }, "LLLFFF", 2)
  played = three_songs([5, 5, 3, 7, 5, 6])
  published = published_as([[3], [1], [2]], [[5], [6], [4]])

  rows = strongest_first(audition, Standings.of(audition, played), published, :leader)
  expect rows.map(row => row.dancer.number) == [1, 2, 3]
  expect rows.map(row => row.level else "none") == ["Mid", "High", "Low"]

  expect classes_reply(audition, published).classes.map(class => class.leaders[0].number)
    == [3, 1, 2]
  expect decisions.moves(audition, played, published).is_empty()
}
