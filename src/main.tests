// These tests find every route by themselves.
import server/access_test { Customer }
import server/request_search
import server/scenarios
import ./scenes { log_in, sign_up, with_server }

const ferry_level = """
  \{"title":"Ferry","recording":"R40","layout":\{"rows":["S...G","#####"],"platforms":[
    \{"column":0,"row":0,"to_column":2,"to_row":0,"width":1,"frames":60}]}}
  """

fn set_up_player(name: Str) -> Customer {
  (player, spare) = (sign_up(name), log_in(name))
  level = spare.post("/levels", ferry_level).text_at("id")
  expect spare.post("/levels/{level}/runs", `{"recording":"R3"}`).status() == 201
  expect player.post("/levels/{level}/runs", `{"recording":"R30","claimed_frames":25}`).status()
    == 201
  expect spare.put("/levels/{level}", ferry_level.replace("60", "30")).status() == 200
  curator = log_in("curator")
  expect curator.put("/weeks/2027-03-01", "\{\"levels\":[\"{level}\"]}").status() == 200

  Customer {
    people: [player],
    leavers: [(spare, spare.new_request("POST", "/logout", ""))],
    staff: [curator],
    staff_only: ["PUT /weeks/:date"],
  }
}

// Anyone may play anyone's level, and see its ranking and ghosts.
const open_to_all: [access_test.Exception] = [
  :shared_input("POST /levels/:id/runs", "id"),
  :shared_input("GET /levels/:id/runs", "id"),
  :shared("GET /weeks/*"),
  :shared("GET /levels"),
  :shared("GET /levels/:id"),
  :shared("GET /levels/:id/ranking"),
  :shared("GET /levels/:id/standing"),
  :shared_reply("POST /levels/:id/runs"),
]

test "no player can change another's data, or see what's private to them" with scenarios {
  set_time_limit(5m)
  access_test.run(with_server, set_up_player, open_to_all)
}

test "no sequence of requests breaks a rule" (seed: request_search.Seed) with scenarios {
  request_search.run(with_server, seed, set_up_player)
}
