// The routes for figures and tabletops. The sculptor enters them, and anyone may look at them.
import error
import format { Flat }
import json { Json }
import server/http { Anyone, Created, Request, Response, Staff }
import server/verbs { Verbs }
import ./figure { Figure }
import ./paging { Wanted }
import ./state { database }
import ./tabletop { Tabletop }

pub fn add_routes(edit router: http.Router<Text>) {
  router.read("GET /figures", list_figures)
  router.read("GET /figures/:id", show_figure)

  // allow(mass-assignment): the sculptor sets every field
  router.write("POST /figures", add_figure)
  router.write("DELETE /figures/:id", delete_figure)

  router.read("GET /tabletops", list_tabletops)
  router.read("GET /tabletops/:id", show_tabletop)

  // allow(mass-assignment): the sculptor sets every field
  router.write("POST /tabletops", add_tabletop)
  router.write("DELETE /tabletops/:id", delete_tabletop)
}

data ListedFigure is Json { id: Text, figure: Flat<Figure> }
data FigurePage is Json { figures: List<ListedFigure>, next: Text? }

fn list_figures(_: Anyone, request: Request, wanted: Wanted) -> FigurePage {
  database.read(request, state => {
    page = state.figures.all()
      .page(wanted.from, wanted.limit, (id, figure) => ListedFigure { id, figure: Flat(figure) })
    FigurePage { figures: page.items, next: page.next }
  })
}

fn show_figure(_: Anyone, id: Str) -> ListedFigure {
  ListedFigure { id, figure: Flat(error.found(database.state().figures.get(id))) }
}

fn add_figure(caller: Staff<Text>, request: Request, figure: Figure) -> Response {
  database.write(request, caller, (state, tx) => {
    id = tx.new_id()
    state.figures.insert(id, figure)
    Created(ListedFigure { id, figure: Flat(figure) }).respond()
  })
}

fn delete_figure(caller: Staff<Text>, request: Request, id: Str) -> Response {
  database.write(request, caller, (state, _) => {
    if not state.figures.has(id) { fail error.not_found() }
    state.figures.remove(id)
    http.empty(204)
  })
}

data ListedTabletop is Json { id: Text, tabletop: Flat<Tabletop> }
data TabletopPage is Json { tabletops: List<ListedTabletop>, next: Text? }

fn list_tabletops(_: Anyone, request: Request, wanted: Wanted) -> TabletopPage {
  database.read(request, state => {
    page = state.tabletops.all().page(wanted.from, wanted.limit, (id, tabletop) => ListedTabletop {
      id,
      tabletop: Flat(tabletop),
    })

    TabletopPage { tabletops: page.items, next: page.next }
  })
}

fn show_tabletop(_: Anyone, id: Str) -> ListedTabletop {
  ListedTabletop { id, tabletop: Flat(error.found(database.state().tabletops.get(id))) }
}

fn add_tabletop(caller: Staff<Text>, request: Request, tabletop: Tabletop) -> Response {
  database.write(request, caller, (state, tx) => {
    id = tx.new_id()
    state.tabletops.insert(id, tabletop)
    Created(ListedTabletop { id, tabletop: Flat(tabletop) }).respond()
  })
}

fn delete_tabletop(caller: Staff<Text>, request: Request, id: Str) -> Response {
  database.write(request, caller, (state, _) => {
    if not state.tabletops.has(id) { fail error.not_found() }
    state.tabletops.remove(id)
    http.empty(204)
  })
}
