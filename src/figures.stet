// The routes for figures and their limits.
import error
import json { Json }
import server/http { Created, Reply, Request, Response, SignedIn }
import server/verbs { Verbs }
import ./access
import ./joint { Joints }
import ./lists { Names, Wanted }
import ./names { Name }
import ./state { database, Figure }

pub fn add_routes(edit router: http.Router<Text>) {
  router.write("POST /figures", add)
  router.read("GET /figures", list)
  router.read("GET /figures/:figure", show)
}

data FigureBody is Json { name: Name, joints: Joints }

fn add(caller: SignedIn<Text>, request: Request, new: FigureBody) -> Response {
  database.write(request, caller, (state, tx) => {
    access.require_job(state, tx, :technician)
    if state.figures.has(new.name) { fail error.conflict("that name is in use", code: "taken") }
    state.figures.insert(new.name, Figure { joints: new.joints })
    Created(new).respond()
  })
}

fn list(_: SignedIn<Text>, request: Request, wanted: Wanted) -> Names {
  database.read(request, state => lists.names(state.figures, wanted))
}

fn show(_: SignedIn<Text>, request: Request, figure: Name) -> FigureBody {
  database.read(request, state => {
    FigureBody { name: figure, joints: error.found(state.figures.get(figure)).joints }
  })
}
