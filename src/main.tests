// These tests find every route by themselves.
import server/access_test { Customer }
import server/request_search
import server/scenarios
import ./scenes { draft, log_in, sign_up, stroll, with_server }

fn set_up_player(name: Str) -> Customer {
  (player, spare) = (sign_up(name), log_in(name))
  expect player.post("/levels", draft(stroll)).status() == 201
  Customer { people: [player], leavers: [(spare, spare.new_request("POST", "/logout", ""))] }
}

test "no player can change another's data, or see what's private to them" with scenarios {
  set_time_limit(5m)
  access_test.run(with_server, set_up_player)
}

test "no sequence of requests breaks a rule" (seed: request_search.Seed) with scenarios {
  request_search.run(with_server, seed, set_up_player)
}
