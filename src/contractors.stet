// The routes for the contractors that trucks are hired from.
import error
import json { Json }
import time { Date }
import server/http { Created, Reply, Request, Response, Staff }
import server/verbs { Verbs }
import ./access
import ./billing
import ./calendar
import ./money { Rate }
import ./named
import ./names { Name }
import ./paging { Listing, Wanted }
import ./state { Contractor, database, State }

pub fn add_routes(edit router: http.Router<Text>) {
  router.write("POST /contractors", add)
  router.read("GET /contractors", list)

  // Backdating a rate goes through all of its stops in one change, as issuing a statement does.
  router.with(http.Options { cpu: 10s }, group => group.write("PATCH /contractors/:id", change))
}

data Settings is Json { name: Name, rate: Rate }
data ContractorView is Json { id: Text, name: Text, rate: Int }

fn view(id: Str, contractor: Contractor) -> ContractorView {
  ContractorView { id, name: contractor.name, rate: contractor.rate }
}

fn save(edit state: State, id: Str, settings: Settings) -> ContractorView {
  contractor = Contractor { name: settings.name, rate: settings.rate }
  named.check(state.contractors, id, contractor)
  state.contractors.put(id, contractor)
  view(id, contractor)
}

fn add(caller: Staff<Text>, request: Request, new: Settings) -> Response {
  database.write(request, caller, (state, tx) => {
    id = named.new_id(state.contractors, edit tx)
    Created(save(edit state, id, new)).respond()
  })
}

fn list(_: Staff<Text>, request: Request, wanted: Wanted) -> Listing<ContractorView> {
  database.read(request, state => {
    rows = state.contractors.all()
    paging.listing(rows.page(wanted.from, wanted.limit, (id, contractor) => view(id, contractor)))
  })
}

// `rate` is none if it wasn't sent, since even the rate that a contractor has can be backdated.
data Changes { name: Name, rate: Rate? = none, since: Date? = none }
Changes is Json { null_is_none = false }

fn change(caller: Staff<Text>, request: Request, id: Str, patch: http.Patch<Changes>) -> Response {
  database.write(request, caller, (state, tx) => {
    current = error.found(state.contractors.get(id))
    Changes { name, rate, since } = patch.applied_to(Changes { name: current.name })
    if since is some(day) {
      error.check(rate is not none, "Send the rate to backdate.", code: "no_rate")
      calendar.check_has_come(day, tx.now)
    }

    saved = save(edit state, id, Settings { name, rate: rate else current.rate })
    if rate is some(new_rate) {
      access.check_may_set_rate(state, tx, id)  // Every other refusal comes before this one.
      if since is some(day) { billing.backdate(edit state, id, new_rate, day) }
    }

    http.json_of(200, saved)
  })
}
