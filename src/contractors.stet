// The routes for the contractors that trucks are hired from.
import error
import json { Json }
import server/http { Created, Reply, Request, Response, Staff }
import server/verbs { Verbs }
import ./money { Rate }
import ./names { Name }
import ./paging { Listing, Wanted }
import ./state { Contractor, database, max_contractors, State }

pub fn add_routes(edit router: http.Router<Text>) {
  router.write("POST /contractors", add)
  router.read("GET /contractors", list)
  router.write("PATCH /contractors/:id", change)
}

data Settings is Json { name: Name, rate: Rate }
data ContractorView is Json { id: Text, name: Text, rate: Int }

fn view(id: Str, contractor: Contractor) -> ContractorView {
  ContractorView { id, name: contractor.name, rate: contractor.rate }
}

fn save(edit state: State, id: Str, settings: Settings) -> ContractorView {
  contractor = Contractor { name: settings.name, rate: settings.rate }
  if state.contractors.has_conflict(id, contractor) {
    fail error.conflict("Another contractor has that name.", code: "taken")
  }

  state.contractors.put(id, contractor)
  view(id, contractor)
}

fn add(caller: Staff<Text>, request: Request, new: Settings) -> Response {
  database.write(request, caller, (state, tx) => {
    if state.contractors.size() >= max_contractors {
      fail error.conflict("There are too many contractors.", code: "too_many")
    }

    Created(save(edit state, tx.new_id(), new)).respond()
  })
}

fn list(_: Staff<Text>, request: Request, wanted: Wanted) -> Listing<ContractorView> {
  database.read(request, state => {
    rows = state.contractors.all()
    paging.listing(rows.page(wanted.from, wanted.limit, (id, contractor) => view(id, contractor)))
  })
}

fn change(caller: Staff<Text>, request: Request, id: Str, patch: http.Patch<Settings>) -> Response {
  database.write(request, caller, (state, _) => {
    Contractor { name, rate } = error.found(state.contractors.get(id))
    http.json_of(200, save(edit state, id, patch.applied_to(Settings { name, rate })))
  })
}
