// The organizer's decisions on a dancer's level, and the draft that shows their effect.
import tasks
import server/scenarios { Reply, kill, start }
import ./camp {
  Camp, Level, Setup, dancing_as, floor_of, is_conflict, levels_named, numbers_in, one_look,
  open_camp, rising_leaders, sign_up, three_levels, with_server,
}

const two_places_in_mid: List<Level> = [
  Level { name: "Low" },
  Level { name: "Mid", max_per_role: 2 },
  Level { name: "High" },
]

const six_couples = "LLLLLLFFFFFF"

// A setup in which one teacher can see everyone enough in one song.
fn one_song(levels: [Level]) -> Setup { Setup { ..one_look(levels), couples_per_teacher: 10 } }

fn after_one_song(levels: [Level] = three_levels, roles: Str = six_couples) -> Camp {
  camp = open_camp("ann", one_song(levels), roles, 1)
  _ = camp.play(1, rising_leaders)
  camp
}

fn Camp.decide_all(self, dancers: [Int], level: Str) {
  for dancer in dancers { expect @decide(dancer, level).status() == 204 }
}

// The status, the level and the decision in a row of the standings, as JSON.
fn verdict_in(row: Reply) -> Text {
  ["status", "level", "decision"].map(field => row.json_at(field)).join(" ")
}

// Each move in the draft, as in "2 leader Low Mid decision".
fn Camp.moves(self) -> List<Text> {
  draft = @draft()
  List.filled_by(draft.int_at("moves.size"), at => {
    ["dancer.number", "role", "from", "to", "why"]
      .map(field => draft.json_at("moves.{at}.{field}").replace(`"`, ""))
      .join(" ")
  })
}

// The draft, publishing and the second round are all refused with this message.
fn Camp.expect_misfit(self, message: Str) {
  for refused in [@draft(), @publish(), @start_round(2)] {
    expect is_conflict(refused, "does_not_fit") and refused.text_at("message") == message
  }
}

// ## Deciding

test "a decision replaces the last, and taking it back restores the standings" with scenarios {
  with_server(() => {
    camp = after_one_song()
    before = camp.standings()
    longest = "é".repeat(200)
    for _ in 0..2 {
      expect camp.decide(2, "High", reason: longest).status() == 204
    }

    expect camp.standing(2).text_at("decision.reason") == longest
    expect camp.decide(2, "Mid").status() == 204
    expect verdict_in(camp.standing(2)) == `"decided" "Mid" {"level":"Mid","reason":null}`

    for _ in 0..2 { expect camp.take_back(2).status() == 204 }
    expect camp.standings().body == before.body
  })
}

test "a decision that's refused changes nothing" with scenarios {
  with_server(() => {
    camp = open_camp("ann", one_song(three_levels), six_couples, 1)
    expect is_conflict(camp.decide(2, "Mid"), "not_seen_enough")
    expect verdict_in(camp.standing(2)) == `"needs_seeing" null null`

    _ = camp.play(1, rising_leaders)
    expect camp.decide(3, "Mid").status() == 204
    before = camp.standings()
    for (dancer, role) in [(13, "leader"), (501, "leader"), (2, "follower"), (2, "judge")] {
      expect camp.decide(dancer, "Mid", role).status() == 404
      expect camp.take_back(dancer, role).status() == 404
    }

    for level in ["Top", "mid", ""] { expect camp.decide(2, level).status() == 400 }
    expect camp.decide(2, "Mid", reason: "x".repeat(201)).status() == 400

    for (outsider, status) in [
      (camp.teachers[0], 401),
      (camp.dancers[1], 401),
      (sign_up("bo"), 404),
    ] {
      expect outsider.put(camp.decision_path(2), `{"level":"Mid"}`).status() == status
      expect outsider.delete(camp.decision_path(3)).status() == status
      expect outsider.get("{camp.path}/draft").status() == status
    }

    expect camp.standings().body == before.body
  })
}

test "of three who are decided into two places at the same time, one is refused" with scenarios {
  with_server(() => {
    camp = after_one_song(two_places_in_mid)
    replies = simulate(only: [], () => tasks.map_index(3, at => camp.decide(at + 1, "Mid")))
    expect replies.map(reply => reply.status()).sorted() == [204, 204, 409]
    for at, reply in replies {
      expect (camp.status_of(at + 1) == "decided") == (reply.status() == 204)
    }
  })
}

test "a decision that's made as its level is renamed either stops that or is refused"
    with scenarios {
  with_server(() => {
    camp = after_one_song()
    renamed = one_song(levels_named(["Low", "Middle", "High"]))
    statuses = simulate(only: [], () => tasks.map_index(2, at => {
      if at == 0 { return camp.decide(2, "Mid").status() }
      camp.change_setup(renamed).status()
    }))

    expect statuses == [204, 409] or statuses == [400, 200]
  })
}

// This runs with a crash, a power loss, a full disk or a failed sync at each write in turn.
test "whatever fails, a decision that's acknowledged is kept, and so is taking one back"
    with scenarios {
  with_server(() => {
    camp = after_one_song(roles: "LLLFFF")
    expect camp.decide(1, "Low").status() == 204
    replies = simulate(() => tasks.map_index(2, at => {
      if at == 0 { camp.take_back(1) } else { camp.decide(2, "Mid") }
    }))

    if replies[0].end is :status(204) { expect camp.standing(1).json_at("decision") == "null" }
    if replies[1].end is :status(204) { expect camp.status_of(2) == "decided" }
  })
}

// ## The draft

test "a decision is drafted, outlasts a restart and is published" with scenarios {
  with_server(() => {
    camp = after_one_song()
    before = camp.standings()
    expect camp.drafted() == [[1, 2], [3, 4], [5, 6]] and camp.moves().is_empty()
    expect camp.decide(2, "Mid", reason: "Nervous in the first song").status() == 204

    draft = camp.draft()
    expect camp.drafted() == [[1], [2, 3, 4], [5, 6]]
    expect draft.json_at("moves")
      == `[{"dancer":{"number":2,"name":"ann dancer 2"},"role":"leader",`
        + `"from":"Low","to":"Mid","why":"decision"}]`
    expect camp.organizer.get("{camp.path}/classes").text_at("error") == "not_published"

    // Leader 2 has the fifth row, and only its status, level and decision change.
    row = before.json_at("leaders.4")
    decided_row = row
      .replace(`"near_boundary","level":"Low"`, `"decided","level":"Mid"`)
      .replace("null", `{"level":"Mid","reason":"Nervous in the first song"}`)
    expect camp.standings().body == before.body.replace(row, decided_row)

    kill()
    start([])
    published = camp.publish()
    expect published.status() == 201
    expect published.body == "\{\"classes\":{draft.json_at("classes")}}"
    expect camp.dancers[1].get("/dancer").body
      == `{"me":{"number":2,"name":"ann dancer 2"},"round":1,"next":null,`
        + `"placement":[{"role":"leader","level":"Mid"}]}`
    for refused in [camp.decide(2, "Mid"), camp.take_back(2), camp.take_back(3)] {
      expect is_conflict(refused, "published")
    }

    expect camp.draft().body == draft.body
  })
}

test "a later score doesn't undo a decision" with scenarios {
  with_server(() => {
    camp = after_one_song()
    camp.decide_all([2], "Mid")
    expect camp.rate(1, 2, (10, 5)).status() == 204
    expect camp.drafted() == [[1, 3], [2, 4, 5], [6]]
    expect camp.moves() == ["2 leader High Mid decision"]

    for _ in 0..2 { expect camp.take_back(2).status() == 204 }
    expect camp.drafted() == [[1, 3], [4, 5], [2, 6]] and camp.moves().is_empty()
  })
}

test "others make room in a full class, whatever the order of the decisions" with scenarios {
  order = each([1, 6], [6, 1])
  with_server(() => {
    camp = after_one_song(two_places_in_mid)
    camp.decide_all(order[..1], "Mid")
    if order[0] == 1 {
      expect camp.drafted() == [[2, 3], [1, 4], [5, 6]]
      expect camp.moves() == ["1 leader Low Mid decision", "3 leader Mid Low room"]
    } else {
      expect camp.drafted() == [[1, 2], [3, 6], [4, 5]]
    }

    camp.decide_all(order[1..], "Mid")
    expect is_conflict(camp.decide(3, "Mid"), "does_not_fit")
    expect camp.drafted() == [[2, 3], [1, 6], [4, 5]]
  })
}

test "fewer steps come before keeping the sizes, and of equal ways the lower is taken"
    with scenarios {
  with_server(() => {
    var levels = levels_named(["A", "B", "C", "D"])
    levels[1].max_per_role = 2
    camp = after_one_song(levels, "LLLLLLLLFFFFFFFF")
    camp.decide_all([8], "B")
    expect camp.drafted() == [[1, 2, 3], [4, 8], [5, 6], [7]]
  })
}

test "others fill a class that's too small, until a withdrawal leaves too few" with scenarios {
  with_server(() => {
    camp = after_one_song()
    camp.decide_all([5, 6], "Low")
    expect camp.drafted() == [[1, 2, 5, 6], [3], [4]]
    camp.decide_all([3, 1], "Low")
    expect camp.drafted() == [[1, 3, 5, 6], [2], [4]]
    expect numbers_in(camp.draft(), "moves", "dancer.number") == [2, 3, 4, 5, 6]
    expect is_conflict(camp.decide(2, "Low"), "does_not_fit")

    camp.set_roles(4, [])
    expect camp.standings().json_at("roles_that_do_not_fit") == `["leader"]`
    expect is_conflict(camp.draft(), "does_not_fit") and camp.draft().body == camp.publish().body
    expect camp.publish().status() == 409

    // The other role can still be decided, and this one can be mended in either way.
    expect camp.decide(7, "High", "follower").status() == 204
    expect is_conflict(camp.decide(3, "Low"), "does_not_fit")
    camp.decide_all([3], "High")
    expect camp.take_back(3).status() == 204
    expect camp.drafted() == [[1, 5, 6], [2], [3]]
  })
}

test "a role that doesn't fit blames its decisions, unless its number is at fault" with scenarios {
  (role, first) = each(("leader", 1), ("follower", 4))
  with_server(() => {
    setup = Setup { levels: levels_named(["Low", "High"]), required_partners: 1, max_songs: 1 }
    camp = open_camp("ann", setup, "LLLFFF", 2)
    _ = camp.play(1)
    for dancer in [first, first + 1] { expect camp.decide(dancer, "Low", role).status() == 204 }
    camp.set_roles(first + 2, [])
    camp.expect_misfit("The {role}s' decisions can't be honored within the levels' limits.")

    camp.set_roles(first + 1, [])
    camp.expect_misfit("The number of {role}s doesn't fit the levels' limits.")
  })
}

// ## Later rounds and changes

test "a decided dancer is paired as a settled one is, until it's taken back" with scenarios {
  with_server(() => {
    camp = after_one_song()
    for dancer in 1..=12 {
      role = if dancer <= 6 { "leader" } else { "follower" }
      expect camp.decide(dancer, camp.standing(dancer, role).text_at("level"), role).status() == 204
    }

    expect camp.moves().is_empty() and is_conflict(camp.start_round(2), "all_settled")
    expect camp.take_back(3).status() == 204 and camp.status_of(3) == "near_boundary"
    expect floor_of(camp.start_round(2), "leader") is ([3], [_], [])
  })
}

test "a decision keeps its level's name, waits for new requirements and ends with its role"
    with scenarios {
  with_server(() => {
    camp = after_one_song()
    camp.decide_all([2], "Mid")
    renamed = one_song(levels_named(["Low", "Middle", "High"]))
    expect is_conflict(camp.change_setup(renamed), "level_in_use")
    stricter = Setup { ..one_song(three_levels), required_partners: 2 }
    expect camp.change_setup(stricter).status() == 200
    expect verdict_in(camp.standing(2)) == `"needs_seeing" null {"level":"Mid","reason":null}`
    expect is_conflict(camp.draft(), "not_seen_enough") and camp.draft().body == camp.publish().body

    _ = camp.play(2, rising_leaders)
    camp.set_roles(2, ["leader"])  // A new name changes nothing.
    expect camp.status_of(2) == "decided" and camp.drafted() == [[1], [2, 3, 4], [5, 6]]

    camp.set_roles(2, [])
    camp.set_roles(2, ["leader"])
    expect verdict_in(camp.standing(2)).ends_with(`"Low" null`)
  })
}

test "a decision that waits can't be made again, but can be taken back" with scenarios {
  with_server(() => {
    setup = one_look(levels_named(["Low", "High"]))
    camp = open_camp("ann", setup, "LLFF", 1)
    _ = camp.play(1)
    expect camp.decide(1, "Low", reason: "Nervous").status() == 204
    expect camp.change_setup(Setup { ..setup, required_partners: 2 }).status() == 200

    for level in ["Low", "High"] {
      refused = camp.decide(1, level)
      expect is_conflict(refused, "not_seen_enough")
      expect refused.text_at("message") == "Dancer 1 hasn't been seen enough as a leader."
      expect camp.standing(1).json_at("decision") == `{"level":"Low","reason":"Nervous"}`
    }

    expect camp.take_back(1).status() == 204 and camp.standing(1).json_at("decision") == "null"
  })
}

test "a decision doesn't reach the dancer's other role" with scenarios {
  with_server(() => {
    camp = open_camp("ann", Setup { ..one_song(three_levels), max_songs: 1 }, "BLLLLLFFFFFF", 1)
    expect dancing_as("leader", camp.play(1, rising_leaders)).has(1)
    camp.decide_all([1], "High")
    expect verdict_in(camp.standing(1, "follower")) == `"needs_seeing" null null`
    expect is_conflict(camp.decide(1, "High", "follower"), "not_seen_enough")

    expect dancing_as("follower", camp.play(2, rising_leaders)).has(1)
    expect camp.drafted() == [[2], [3, 4], [1, 5, 6]]
    expect camp.moves() == ["1 leader Low High decision"]

    // The leaders' moves come first.
    camp.decide_all([6], "Mid")
    other_level = if camp.standing(1, "follower").text_at("level") == "Mid" { "Low" } else { "Mid" }
    expect camp.decide(1, other_level, "follower").status() == 204
    expect numbers_in(camp.draft(), "moves", "dancer.number") == [1, 6, 1]
  })
}
