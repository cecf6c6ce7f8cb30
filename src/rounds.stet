// The routes by which drivers ask for work and see what they were given, and the ways in which a
// round ends if its truck never arrives.
import error
import json { Json }
import server/http { Created, Reply, Request, Response, SignedIn, Staff }
import server/jobs
import server/saved_state { Tx }
import server/verbs { Verbs }
import ./access
import ./amounts { Load }
import ./dispatch
import ./paging { Listing, Wanted }
import ./state { database, Round, State }
import ./stop { Answer, Status, Stop }

pub fn add_routes(edit router: http.Router<Text>) {
  router.write("POST /rounds", ask_for_work)
  router.read("GET /rounds", list)
  router.read("GET /rounds/:id", show)
  router.read("GET /me/rounds", own_rounds)
  router.write("POST /rounds/:id/call-off", call_off)
  router.background(
    () => jobs.when_due(database, state => state.stops.times(it => it.lapses), lapse)
  )
}

pub data StopView {
  id: Text,
  round: Text,
  driver: Text,
  tank: Text,
  tank_name: Text,
  address: Text,
  planned: Int,
  planned_at: Moment,
  status: Status,
  delivery: Answer?,
  confirmation: Answer?,
  ruling: Answer?,
  credited: Int,
}

pub StopView is Json { writes_null = true }

pub fn view_stop(state: State, id: Str, stop: Stop) -> StopView {
  tank = state.tank(stop.plan.tank)
  StopView {
    id,
    round: stop.plan.round,
    driver: stop.plan.driver,
    tank: stop.plan.tank,
    tank_name: tank.name,
    address: tank.address,
    planned: stop.plan.liters,
    planned_at: stop.plan.at,
    status: stop.status(),
    delivery: stop.delivery,
    confirmation: stop.confirmation,
    ruling: stop.ruling,
    credited: stop.credited(),
  }
}

// `planned` is how much of the load has somewhere to go.
data RoundView is Json {
  id: Text,
  driver: Text,
  truck: Text,
  filling_point: Text,
  load: Int,
  planned: Int,
  stops: List<StopView>,
}

fn view(state: State, id: Str, round: Round) -> RoundView {
  Round { driver, truck, filling_point, load, .. } = round
  stops = round.stops.map(stop_id => view_stop(state, stop_id, state.stop(stop_id)))
  RoundView {
    id,
    driver,
    truck,
    filling_point,
    load,
    planned: stops.sum(stop => stop.planned),
    stops,
  }
}

data WorkRequest is Json { filling_point: Text, load: Load? = none }

fn ask_for_work(caller: SignedIn<Text>, request: Request, wanted: WorkRequest) -> Response {
  database.write(request, caller, (state, tx) => {
    id = dispatch.start_round(edit state, edit tx, wanted.filling_point, wanted.load)
    round = state.rounds.get(id) else panic("it has just been saved")
    Created(view(state, id, round)).respond()
  })
}

fn show(caller: SignedIn<Text>, request: Request, id: Str) -> RoundView {
  database.read(request, state => view(state, id, access.round_to_see(state, caller, id)))
}

fn list(_: Staff<Text>, request: Request, wanted: Wanted) -> Listing<RoundView> {
  database.read(request, state => {
    rows = state.rounds.all().reversed()
    paging.listing(rows.page(wanted.from, wanted.limit, (id, round) => view(state, id, round)))
  })
}

fn own_rounds(caller: SignedIn<Text>, request: Request, wanted: Wanted) -> Listing<RoundView> {
  database.read(request, state => {
    rows = state.rounds.all_with_key(it => it.driver, caller.id).reversed()
    paging.listing(rows.page(wanted.from, wanted.limit, (id, round) => view(state, id, round)))
  })
}

fn call_off(caller: Staff<Text>, request: Request, id: Str) -> Response {
  database.write(request, caller, (state, _) => {
    round = error.found(state.rounds.get(id))
    for stop_id in round.stops { call_off_stop(edit state, stop_id) }

    http.json_of(200, view(state, id, round))
  })
}

fn lapse(edit state: State, edit _tx: Tx, stop_id: Str) { call_off_stop(edit state, stop_id) }

fn call_off_stop(edit state: State, id: Str) {
  var stop = state.stop(id)
  stop.call_off()
  state.stops.put(id, stop)
}
