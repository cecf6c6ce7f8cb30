// The routes for neighborhoods, and for the filling points that serve them.
import error
import json { Json }
import server/http { Created, Reply, Request, Response, SignedIn, Staff }
import server/verbs { Verbs }
import ./access
import ./named
import ./names { Name }
import ./paging { Listing, Wanted }
import ./state { database, FillingPoint, Neighborhood, State }

pub fn add_routes(edit router: http.Router<Text>) {
  router.write("POST /neighborhoods", add_neighborhood)
  router.read("GET /neighborhoods", list_neighborhoods)
  router.write("POST /filling-points", add_point)
  router.read("GET /filling-points", list_points)
  router.write("PATCH /filling-points/:id", change_point)
}

data NewNeighborhood is Json { name: Name }
data NeighborhoodView is Json { id: Text, name: Text }

fn add_neighborhood(caller: Staff<Text>, request: Request, new: NewNeighborhood) -> Response {
  database.write(request, caller, (state, tx) => {
    id = named.new_id(state.neighborhoods, edit tx)
    neighborhood = Neighborhood { name: new.name }
    named.check(state.neighborhoods, id, neighborhood)
    state.neighborhoods.insert(id, neighborhood)
    Created(NeighborhoodView { id, name: new.name }).respond()
  })
}

fn list_neighborhoods(
  _: Staff<Text>,
  request: Request,
  wanted: Wanted,
) -> Listing<NeighborhoodView> {
  database.read(request, state => {
    rows = state.neighborhoods.all_by(it => it.name)
    paging.listing(rows.page(wanted.from, wanted.limit, (id, row) => NeighborhoodView {
      id,
      name: row.name,
    }))
  })
}

data PointSettings is Json { name: Name, neighborhoods: List<Text>, is_open: Bool = true }
data PointView is Json { id: Text, name: Text, neighborhoods: List<Text>, is_open: Bool }

fn view_point(id: Str, point: FillingPoint) -> PointView {
  FillingPoint { name, neighborhoods, is_open } = point
  PointView { id, name, neighborhoods: neighborhoods.keys(), is_open }
}

fn save_point(edit state: State, id: Str, settings: PointSettings) -> PointView {
  PointSettings { name, neighborhoods, is_open } = settings
  point = FillingPoint { name, neighborhoods: Set.of(neighborhoods), is_open }
  named.check(state.filling_points, id, point, () => {
    for neighborhood in neighborhoods { check_neighborhood(state, neighborhood) }
  })

  state.filling_points.put(id, point)
  view_point(id, point)
}

pub fn check_neighborhood(state: State, id: Str) {
  error.check(state.neighborhoods.has(id), "There's no such neighborhood.", code: "no_neighborhood")
}

fn add_point(caller: Staff<Text>, request: Request, new: PointSettings) -> Response {
  database.write(request, caller, (state, tx) => {
    id = named.new_id(state.filling_points, edit tx)
    Created(save_point(edit state, id, new)).respond()
  })
}

fn list_points(caller: SignedIn<Text>, request: Request, wanted: Wanted) -> Listing<PointView> {
  database.read(request, state => {
    access.check_may_see_filling_points(state, caller)
    rows = state.filling_points.all_by(it => it.name)
    paging.listing(rows.page(wanted.from, wanted.limit, (id, point) => view_point(id, point)))
  })
}

fn change_point(
  caller: Staff<Text>,
  request: Request,
  id: Str,
  patch: http.Patch<PointSettings>,
) -> Response {
  database.write(request, caller, (state, _) => {
    FillingPoint { name, neighborhoods, is_open } = error.found(state.filling_points.get(id))
    new = patch.applied_to(PointSettings { name, neighborhoods: neighborhoods.keys(), is_open })
    http.json_of(200, save_point(edit state, id, new))
  })
}
