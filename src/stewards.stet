// The routes that appoint a tank's stewards, and those by which they report its level.
import error
import json { Json }
import server/http { Request, Response, SignedIn, Staff }
import server/verbs { Verbs }
import ./access
import ./amounts { Liters }
import ./paging { Listing, Wanted }
import ./state { database, Steward }
import ./tanks { TankView }

const max_stewards_per_tank = 20

pub fn add_routes(edit router: http.Router<Text>) {
  router.read("GET /tanks/:id/stewards", list)
  router.write("PUT /tanks/:id/stewards/:person", appoint)
  router.write("DELETE /tanks/:id/stewards/:person", dismiss)
  router.read("GET /me/tanks", own_tanks)
  router.write("POST /tanks/:id/level", report_level)
}

data StewardView is Json { person: Text, since: Moment }

fn list(_: Staff<Text>, request: Request, id: Str, wanted: Wanted) -> Listing<StewardView> {
  database.read(request, state => {
    if not state.tanks.has(id) { fail error.not_found() }
    rows = state.stewards.all().under(id)
    paging.listing(rows.page(wanted.from, wanted.limit, ((_, person), steward) => {
      StewardView { person, since: steward.since }
    }))
  })
}

fn appoint(caller: Staff<Text>, request: Request, id: Str, person: Str) -> Response {
  database.write(request, caller, (state, tx) => {
    if not state.tanks.has(id) { fail error.not_found() }
    access.check_active(tx, person)
    if not state.is_steward(person, id) {
      if state.stewards.count_under(id) >= max_stewards_per_tank {
        fail error.conflict("This tank has too many stewards.", code: "too_many")
      }

      state.stewards.insert((id, person), Steward { since: tx.now })
    }

    http.empty(204)
  })
}

fn dismiss(caller: Staff<Text>, request: Request, id: Str, person: Str) -> Response {
  database.write(request, caller, (state, tx) => {
    if not state.is_steward(person, id) { fail error.not_found() }
    state.stewards.remove((id, person))
    tx.withhold_stored_responses(person)
    http.empty(204)
  })
}

fn own_tanks(caller: SignedIn<Text>, request: Request, wanted: Wanted) -> Listing<TankView> {
  now = Clock.now()
  database.read(request, state => {
    rows = state.stewards.all_with_key(it => it.person, caller.id)
    paging.listing(rows.page(wanted.from, wanted.limit, ((id, _), _) => {
      tanks.view(state, id, state.tank(id), now)
    }))
  })
}

data LevelReport is Json { level: Liters }

fn report_level(
  caller: SignedIn<Text>,
  request: Request,
  id: Str,
  report: LevelReport,
) -> Response {
  database.write(request, caller, (state, tx) => {
    var tank = access.tank_to_speak_for(state, tx, id)
    tanks.check_level(report.level, tank.gauge.estimate.capacity)
    tank.gauge.report(report.level, tx.now)
    state.tanks.put(id, tank)
    http.json_of(200, tanks.view(state, id, tank, tx.now))
  })
}
