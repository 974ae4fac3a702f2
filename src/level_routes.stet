// The routes for sharing levels.
import json { Json }
import server/http { Created, Reply, Request, Response, SignedIn }
import server/verbs { Verbs }
import ./layout { Layout }
import ./state { database, Level, Title }

pub fn add_routes(edit router: http.Router<Text>) { router.write("POST /levels", create) }

data Draft is Json { title: Title, layout: Layout }
data Summary is Json { id: Text, title: Text }

fn create(caller: SignedIn<Text>, request: Request, draft: Draft) -> Response {
  database.write(request, caller, (state, tx) => {
    id = tx.new_id()
    state.levels.insert(id, Level { author: tx.user_id, title: draft.title, layout: draft.layout })
    Created(Summary { id, title: draft.title }).respond()
  })
}
