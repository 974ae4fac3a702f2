// The routes for the curator's weekly levels. A week begins on Monday at 00:00 UTC, and any of its
// dates names it.
import error
import json { Json }
import time { Date }
import server/http { Anyone, Request, Response, Staff }
import server/members { Members }
import server/verbs { Verbs }
import ./accounts { read_with_players }
import ./level_routes { is_up_to_date, summaries, Summary }
import ./state { database, Picks, State }

pub fn add_routes(edit router: http.Router<Text>) {
  router.read("GET /weeks/current", show_current)
  router.read("GET /weeks/:date", show)
  router.write("PUT /weeks/:date", pick)
}

pub data Week is Json { monday: Date, levels: List<Summary>, picked: List<Text> }

// A pick is left out of `levels` for as long as an edit has unlisted it.
pub fn week(state: State, players: Members, monday: Date) -> Week {
  claim if succeeds {
    every shown in result.levels { is_up_to_date(state, shown) and shown.listed }
  }

  claim if succeeds {
    result.levels.map(shown => shown.id)
      == (state.weeks.row(monday) else []).filter(id => state.is_listed(id))
  }

  claim if succeeds { result.picked == (state.weeks.row(monday) else []) }

  picked = state.weeks.get(monday) else return Week { monday, levels: [], picked: [] }
  levels = summaries(state, players, picked.filter(id => state.is_listed(id)))
  Week { monday, levels, picked }
}

fn show_current(caller: Anyone, request: Request) -> Week {
  claim if succeeds { week returned result }

  show(caller, request, time.date(Clock.now()))
}

fn show(_: Anyone, request: Request, date: Date) -> Week {
  claim if succeeds { week(monday: date.monday()) returned result }

  read_with_players(request, (state, players) => week(state, players, date.monday()))
}

fn save_picks(edit state: State, monday: Date, picks: Picks) {
  // A level joins a week only while it's listed, but one that's there can always stay.
  claim succeeds == every id in picks {
    (old state).is_listed(id)
      or ((old state).weeks.row(monday) is some(earlier) and earlier.has(id))
  }

  claim if succeeds { state.weeks.row(monday) == some(picks) } else { identical(state, old state) }

  already = state.weeks.get(monday) else []
  if picks.find_where(id => not state.is_listed(id) and not already.has(id)) is some(index) {
    refusal = error.conflict("only a listed level can be picked", code: "not_listed")
    fail error.with_logged_field(refusal, "levels[{index}]")
  }

  state.weeks.put(monday, picks)
}

data Choice is Json { levels: Picks }

fn pick(curator: Staff<Text>, request: Request, date: Date, choice: Choice) -> Response {
  database.write(request, curator, (state, tx) => {
    save_picks(edit state, date.monday(), choice.levels)
    http.json_of(200, week(state, tx.members, date.monday()))
  })
}
