// The routes for tanks.
import error
import json { Json }
import server/http { Created, Reply, Request, Response, SignedIn, Staff }
import server/verbs { Verbs }
import ./access
import ./amounts { Capacity, Liters, LitersPerDay, People }
import ./estimate { Estimate }
import ./gauge { Gauge }
import ./named
import ./names { Address, Name }
import ./paging { Listing, Wanted }
import ./places
import ./roads { Road }
import ./state { database, State }
import ./tank { basic_liters_per_day, Kind, Tank }

pub fn add_routes(edit router: http.Router<Text>) {
  router.write("POST /tanks", add)
  router.read("GET /tanks", list)
  router.read("GET /tanks/:id", show)
  router.write("PATCH /tanks/:id", change)
}

pub data TankView {
  id: Text,
  name: Text,
  address: Text,
  neighborhood: Text,
  kind: Kind,
  capacity: Int,
  people: Int,
  reserve: Int,
  road: Road,
  in_service: Bool,
  daily_use: Int,
  level: Int,
  on_the_way: Int,
  unconfirmed: Int,  // delivered on a driver's word alone
  dry_at: Moment,
  reported_at: Moment?,
}

pub TankView is Json { writes_null = true }

pub fn view(state: State, id: Str, tank: Tank, now: Moment) -> TankView {
  estimated = tank.gauge.estimate
  TankView {
    id,
    name: tank.name,
    address: tank.address,
    neighborhood: tank.neighborhood,
    kind: tank.kind,
    capacity: estimated.capacity,
    people: tank.people,
    reserve: tank.reserve,
    road: tank.road,
    in_service: tank.in_service,
    daily_use: estimated.daily_use,
    level: estimated.level_at(now),
    on_the_way: state.on_the_way(id),
    unconfirmed: state.stops.sum_by(it => it.unconfirmed, id),
    dry_at: estimated.dry_at(),
    reported_at: tank.gauge.reported_at,
  }
}

fn check_reserve(kind: Kind, reserve: Liters, capacity: Capacity) {
  error.check(kind is :clinic or reserve == 0, "Only a clinic has a reserve.", code: "bad_reserve")
  error.check(
    reserve <= amounts.max_reserve(capacity),
    "The reserve is over nine tenths of what the tank holds.",
    code: "bad_reserve",
  )
}

pub fn check_level(level: Liters, capacity: Capacity) {
  error.check(level <= capacity, "The level is more than the tank holds.", code: "bad_level")
}

fn save(edit state: State, id: Str, take tank: Tank) {
  named.check(state.tanks, id, tank)
  state.tanks.put(id, tank)
}

data NewTank is Json {
  name: Name,
  address: Address = "",
  neighborhood: Text,
  kind: Kind = :street,
  capacity: Capacity,
  people: People,
  reserve: Liters? = none,
  road: Road = :paved,
  level: Liters = 0,
  daily_use: LitersPerDay? = none,
}

fn add(caller: Staff<Text>, request: Request, new: NewTank) -> Response {
  // A clinic that's given no reserve by mistake would never come first.
  error.check(
    new.kind is :street or new.reserve is not none,
    "A clinic needs a reserve.",
    code: "bad_reserve",
  )
  reserve = new.reserve else 0
  check_reserve(new.kind, reserve, new.capacity)
  check_level(new.level, new.capacity)
  daily_use = new.daily_use else (new.people * basic_liters_per_day)

  database.write(request, caller, (state, tx) => {
    places.check_neighborhood(state, new.neighborhood)
    id = named.new_id(state.tanks, edit tx)
    tank = Tank {
      name: new.name,
      address: new.address,
      neighborhood: new.neighborhood,
      kind: new.kind,
      people: new.people,
      reserve,
      road: new.road,
      in_service: true,
      gauge: Gauge(Estimate(new.capacity, new.level, daily_use, tx.now)),
    }

    save(edit state, id, tank)
    Created(view(state, id, tank, tx.now)).respond()
  })
}

fn list(_: Staff<Text>, request: Request, wanted: Wanted) -> Listing<TankView> {
  now = Clock.now()
  database.read(request, state => {
    paging.listing(
      state.tanks.all().page(wanted.from, wanted.limit, (id, tank) => view(state, id, tank, now))
    )
  })
}

fn show(caller: SignedIn<Text>, request: Request, id: Str) -> TankView {
  now = Clock.now()
  database.read(request, state => view(state, id, access.tank_to_see(state, caller, id), now))
}

// What the control room may change.
data Settings is Json {
  name: Name,
  address: Address,
  capacity: Capacity,
  people: People,
  reserve: Liters,
  road: Road,
  in_service: Bool,
  daily_use: LitersPerDay,
}

fn change(caller: Staff<Text>, request: Request, id: Str, patch: http.Patch<Settings>) -> Response {
  database.write(request, caller, (state, tx) => {
    tank = error.found(state.tanks.get(id))
    Tank { name, address, people, reserve, road, in_service, .. } = tank
    Estimate { capacity, daily_use, .. } = tank.gauge.estimate
    new = patch.applied_to(Settings {
      name,
      address,
      capacity,
      people,
      reserve,
      road,
      in_service,
      daily_use,
    })

    check_reserve(tank.kind, new.reserve, new.capacity)

    var gauge = tank.gauge
    if new.capacity != capacity { gauge.set_capacity(new.capacity, tx.now) }
    if new.daily_use != daily_use { gauge.set_daily_use(new.daily_use, tx.now) }
    changed = Tank {
      ..tank,
      name: new.name,
      address: new.address,
      people: new.people,
      reserve: new.reserve,
      road: new.road,
      in_service: new.in_service,
      gauge,
    }

    save(edit state, id, changed)
    http.json_of(200, view(state, id, changed, tx.now))
  })
}
