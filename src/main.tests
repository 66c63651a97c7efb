// These tests find each route by themselves. The tests of what the routes do are in scenes/.
import json
import server/access_test { Customer }
import server/request_search
import server/scenarios { TestClient, anonymous, as_user }
import ./scenes/camp {
  Level, Setup, add_camp, by_number, one_look, open_camp, role_names, two_levels, with_server,
}

fn log_in(name: Str) -> TestClient {
  as_user(name)
    .with_login(anonymous().post("/login", "name={name}&password={name}+password", :form))
}

// Sends the requests that the tests can't guess.
fn set_up_customer(name: Str) -> Customer {
  setup = Setup { ..one_look(two_levels), name }
  camp = open_camp(name, setup, "LFBF", 2)
  (organizer, dancer, teacher) = (camp.organizer, camp.dancers[0], camp.teachers[0])
  both = json.object().put("name", "{name} both").put("roles", role_names('B')).finish()
  expect organizer.put("{camp.path}/dancers/3", both).status() == 200
  _ = camp.play(1, by_number)

  // A decision that stayed would get every made-up setup refused, so that one is in `finished`.
  expect camp.decide(1, "Upper", reason: "{name} agreed").status() == 204
  expect camp.take_back(1).status() == 204

  finished = add_camp(organizer, "{name} finished", setup, "LLFF", 1)
  _ = finished.play(1, by_number)
  expect finished.decide(1, "Upper", reason: "{name} agreed").status() == 204
  expect finished.publish().status() == 201
  expect organizer.get("{finished.path}/classes").status() == 200

  // The search can't repeat all of those steps, but it can publish an audition that has nobody in
  // it.
  for_nobody = Setup { levels: [Level { name: "All", min_per_role: 0 }] }
  empty = add_camp(organizer, name, for_nobody, "", 0)
  expect empty.publish().status() == 201

  spare = log_in(name)
  Customer {
    people: [organizer, teacher, dancer],
    refused: [(teacher, "/auditions/*"), (dancer, "/auditions/*"), (dancer, "/teacher/*")],
    leavers: [(spare, spare.new_request("POST", "/logout", ""))],
  }
}

test "each route keeps organizers apart" with scenarios {
  set_time_limit(5m)
  access_test.run(with_server, set_up_customer)
}

test "no sequence of requests breaks a rule" (seed: request_search.Seed) with scenarios {
  request_search.run(with_server, seed, set_up_customer)
}
