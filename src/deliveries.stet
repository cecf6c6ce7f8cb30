// The routes by which a driver reports a delivery, a steward confirms it, and the control room
// settles it if they disagree, or the driver says nothing.
import error
import json { Json }
import server/http { Request, Response, SignedIn, Staff }
import server/saved_state { Tx }
import server/verbs { Verbs }
import ./access
import ./amounts { Liters }
import ./billing
import ./gauge { Window }
import ./names { Note }
import ./paging { Listing, PageSize, Wanted }
import ./rounds { StopView }
import ./state { database, State }
import ./stop { Answer, Refusal, Status, Stop }
import ./tanks

pub fn add_routes(edit router: http.Router<Text>) {
  router.read("GET /tanks/:id/stops", list_for_tank)
  router.write("POST /stops/:id/delivery", deliver)
  router.write("POST /stops/:id/confirmation", confirm)
  router.read("GET /stops", list_by_status)
  router.write("POST /stops/:id/ruling", settle)
}

fn list_for_tank(
  caller: SignedIn<Text>,
  request: Request,
  id: Str,
  wanted: Wanted,
) -> Listing<StopView> {
  database.read(request, state => {
    _ = access.tank_to_see(state, caller, id)
    rows = state.stops.all_with_key(it => it.tank, id).reversed()
    paging.listing(
      rows.page(
        wanted.from,
        wanted.limit,
        (stop_id, stop) => rounds.view_stop(state, stop_id, stop),
      )
    )
  })
}

data WithStatus is http.Query { status: Status, from: Text = "", limit: PageSize = 50 }

// The oldest come first, since they've waited longest for someone to act.
fn list_by_status(_: Staff<Text>, request: Request, wanted: WithStatus) -> Listing<StopView> {
  database.read(request, state => {
    rows = state.stops.all_with_key(it => it.status, wanted.status.name)
    paging.listing(
      rows.page(wanted.from, wanted.limit, (id, stop) => rounds.view_stop(state, id, stop))
    )
  })
}

fn refused(refusal: Refusal) -> error.Error {
  match refusal {
    :wrong_person =>
      error.forbidden("Someone else has to answer for this stop.", code: "wrong_person")
    :over_plan =>
      error.bad_request("That's more than was planned for this stop.", code: "over_plan")
    :already_answered => error.conflict("That has already been answered.", code: "already_answered")
    :not_reported =>
      error.conflict("The driver hasn't reported this stop yet.", code: "not_reported")
    :not_disputed => error.conflict("This stop isn't disputed.", code: "not_disputed")
    :outside_dispute => error.bad_request(
      "Rule between the two figures, or up to the steward's if it's the only one.",
      code: "outside_dispute",
    )
  }
}

// Saves a stop that has a new answer, and tells its tank's gauge. The first answer adds the water,
// and later ones only correct the amount. A `level` is reported after that.
fn save(edit state: State, id: Str, take stop: Stop, now: Moment, level: Liters? = none) {
  liters = stop.poured() else panic("the stop has an answer")
  var tank = state.tank(stop.plan.tank)
  if state.stop(id).poured() is not none {
    tank.gauge.correct_pour(id, liters)
  } else {
    tank.gauge.pour(id, liters, Window { first: stop.plan.at, last: stop.plan.lapses_at() }, now)
  }

  if level is some(seen) { tank.gauge.report(seen, now) }

  state.tanks.put(stop.plan.tank, tank)
  state.stops.put(id, stop)
  billing.update_unbilled(edit state, id)
}

fn answer(tx: Tx, liters: Liters, note: Note) -> Answer {
  Answer { person: tx.user_id, liters, note, at: tx.now }
}

data Figure is Json { liters: Liters, note: Note = "" }

// A driver who couldn't get to the tank reports 0 liters.
fn deliver(caller: SignedIn<Text>, request: Request, id: Str, figure: Figure) -> Response {
  database.write(request, caller, (state, tx) => {
    var stop = access.stop_to_deliver(state, tx, id)
    stop.deliver(answer(tx, figure.liters, figure.note)) catch refusal { fail refused(refusal) }
    save(edit state, id, stop, tx.now)
    http.json_of(200, rounds.view_stop(state, id, stop))
  })
}

// `level` is what the tank holds now, after the delivery.
data Confirmation is Json { liters: Liters, note: Note = "", level: Liters? = none }

fn check_fresh(stop: Stop, now: Moment) {
  if now > stop.level_goes_stale_at() {
    fail error.conflict(
      "That level may be out of date. Confirm without it, and then report what the tank holds now.",
      code: "stale_level",
    )
  }
}

fn confirm(caller: SignedIn<Text>, request: Request, id: Str, seen: Confirmation) -> Response {
  database.write(request, caller, (state, tx) => {
    var stop = access.stop_to_confirm(state, tx, id)
    stop.confirm(answer(tx, seen.liters, seen.note)) catch refusal { fail refused(refusal) }
    if seen.level is some(level) {
      tanks.check_level(level, state.tank(stop.plan.tank).gauge.estimate.capacity)
      check_fresh(stop, tx.now)
    }

    save(edit state, id, stop, tx.now, seen.level)
    http.json_of(200, rounds.view_stop(state, id, stop))
  })
}

fn settle(caller: Staff<Text>, request: Request, id: Str, figure: Figure) -> Response {
  database.write(request, caller, (state, tx) => {
    var stop = error.found(state.stops.get(id))
    stop.settle(answer(tx, figure.liters, figure.note)) catch refusal { fail refused(refusal) }
    save(edit state, id, stop, tx.now)
    http.json_of(200, rounds.view_stop(state, id, stop))
  })
}
