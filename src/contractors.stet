// The routes for the contractors that trucks are hired from.
import error
import json { Json }
import time { Date }
import server/http { Created, Reply, Request, Response, Staff }
import server/verbs { Verbs }
import ./access
import ./billing
import ./calendar
import ./money { Rate }
import ./named
import ./names { Name }
import ./paging { Listing, Wanted }
import ./state { Contractor, database }

pub fn add_routes(edit router: http.Router<Text>) {
  router.write("POST /contractors", add)
  router.read("GET /contractors", list)

  // Backdating a rate goes through all of its stops in one change, as issuing a statement does.
  router.with(http.Options { cpu: 10s }, group => group.write("PATCH /contractors/:id", change))
}

data NewContractor is Json { name: Name, rate: Rate }
data ContractorView is Json { id: Text, name: Text, rate: Int }

fn view(id: Str, contractor: Contractor) -> ContractorView {
  ContractorView { id, name: contractor.name, rate: contractor.rate }
}

fn add(caller: Staff<Text>, request: Request, new: NewContractor) -> Response {
  database.write(request, caller, (state, tx) => {
    id = named.new_id(state.contractors, edit tx)
    contractor = Contractor { name: new.name, rate: new.rate }
    named.check(state.contractors, id, contractor)
    state.contractors.insert(id, contractor)
    Created(view(id, contractor)).respond()
  })
}

fn list(_: Staff<Text>, request: Request, wanted: Wanted) -> Listing<ContractorView> {
  database.read(request, state => {
    rows = state.contractors.all()
    paging.listing(rows.page(wanted.from, wanted.limit, (id, contractor) => view(id, contractor)))
  })
}

// `rate` is none if it wasn't sent, since even the rate that a contractor has can be backdated.
data Changes { name: Name, rate: Rate? = none, since: Date? = none }
Changes is Json { null_is_none = false }

fn change(caller: Staff<Text>, request: Request, id: Str, patch: http.Patch<Changes>) -> Response {
  database.write(request, caller, (state, tx) => {
    current = error.found(state.contractors.get(id))
    Changes { name, rate, since } = patch.applied_to(Changes { name: current.name })
    if since is some(day) {
      error.check(rate is not none, "Send the rate to backdate.", code: "no_rate")
      calendar.check_has_come(day, tx.now)
    }

    changed = Contractor { name, rate: rate else current.rate }
    named.check(state.contractors, id, changed)
    if rate is not none { access.check_may_set_rate(state, tx, id) }

    state.contractors.put(id, changed)
    if since is some(day) { billing.backdate(edit state, id, changed.rate, day) }
    http.json_of(200, view(id, changed))
  })
}
