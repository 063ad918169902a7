// The routes for a barrister's cases.
import json { Json }
import server/http { Created, Reply, Request, Response, SignedIn }
import server/verbs { Verbs }
import ./state { database, Title }

pub fn add_routes(edit router: http.Router<Text>) { router.write("POST /cases", open) }

data NewCase is Json { title: Title }
data CaseSummary is Json { id: Text, title: Text }

fn open(caller: SignedIn<Text>, request: Request, new: NewCase) -> Response {
  database.write(request, caller, (state, tx) => {
    id = state.open_case(edit tx, new.title)
    Created(CaseSummary { id, title: new.title }).respond()
  })
}
