// The routes for what the sculptor enters.
import format
import json { Json }
import server/http { Created, Request, Response, Staff }
import server/verbs { Verbs }
import ./figure { Figure }
import ./state { database }

pub fn add_routes(edit router: http.Router<Text>) {
  // allow(mass-assignment): the sculptor sets every field
  router.write("POST /figures", add_figure)
}

data ListedFigure is Json { id: Text, figure: format.Flat<Figure> }

fn add_figure(caller: Staff<Text>, request: Request, figure: Figure) -> Response {
  database.write(request, caller, (state, tx) => {
    id = tx.new_id()
    state.figures.insert(id, figure)
    Created(ListedFigure { id, figure: format.Flat(figure) }).respond()
  })
}
