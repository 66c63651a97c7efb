// Setting up an audition, and an organizer's account.
import json
import server/scenarios { day, kill, start, wait }
import ./camp {
  Setup, levels_named, one_level, one_look, open_camp, sign_up, two_levels, with_server,
}

test "an audition is saved once for each idempotency key, and survives a crash" with scenarios {
  with_server(() => {
    ann = sign_up("ann").with_header("idempotency-key", "k")
    setup = json.encode(Setup { levels: two_levels })
    first = ann.post("/auditions", setup)
    expect first.status() == 201 and first.int_at("setup.required_partners") == 3

    kill()
    start([])
    expect ann.post("/auditions", setup).text_at("id") == first.text_at("id")
  })
}

test "a setup that makes no sense is refused" with scenarios {
  with_server(() => {
    ann = sign_up("ann")
    for body in [
      `{"name":" ","levels":[{"name":"A"}]}`,
      `{"name":"Camp","levels":[]}`,
      `{"name":"Camp","levels":[{"name":"A"},{"name":"A"}]}`,
      `{"name":"Camp","levels":[{"name":"A","share":0}]}`,
      `{"name":"Camp","levels":[{"name":"A","min_per_role":5,"max_per_role":4}]}`,
      `{"name":"Camp","levels":[{"name":"A"}],"required_partners":0}`,
      `{"name":"Camp","levels":[{"name":"A"}],"required_teachers":0}`,
    ] {
      expect ann.post("/auditions", body).status() == 400
    }
  })
}

test "an organizer lists, changes and deletes their own auditions" with scenarios {
  with_server(() => {
    camp = open_camp("ann", Setup { levels: two_levels }, "", 0)
    (ann, bo, path) = (camp.organizer, sign_up("bo"), camp.path)
    expect camp.change_setup(Setup { levels: levels_named(["Lower", "Top"]) }).status() == 200
    expect ann.get(path).text_at("setup.levels.1.name") == "Top"
    expect ann.get("/auditions").int_at("auditions.size") == 1

    expect bo.get("/auditions").int_at("auditions.size") == 0
    expect bo.get(path).status() == 404 and bo.delete(path).status() == 404
    expect bo.put("{path}/setup", json.encode(Setup { levels: two_levels })).status() == 404

    expect ann.delete(path).status() == 204 and ann.get(path).status() == 404
  })
}

test "a new setup resets the fields that it leaves out" with scenarios {
  with_server(() => {
    setup = Setup { ..one_look(one_level), couples_per_teacher: 10, max_songs: 2 }
    camp = open_camp("ann", setup, "LF", 1)
    _ = camp.play(1)

    reply = camp.change_setup(Setup { levels: one_level })
    fields = ["required_partners", "required_teachers", "couples_per_teacher", "max_songs"]
    expect fields.map(field => reply.int_at("setup.{field}")) == [3, 2, 4, 8]
    for row in [camp.standing(1), camp.standing(2, "follower")] {
      expect row.text_at("status") == "too_few_partners" and row.json_at("level") == "null"
    }
  })
}

test "an old session needs the password to delete the account" with scenarios {
  with_server(() => {
    ann = sign_up("ann")
    wait(day)
    expect ann.delete("/me").status() == 403
    expect ann.call("DELETE", "/me", `{"password":"ann password"}`).status() == 204
  })
}
