// Runs generated days on the server and on a plain ledger, written from the spec's words, and
// compares the two after every action. The ledger takes only ids and times of day from the server.
import json
import time
import server/scenarios { kill, move_clock, Reply, start, wait }
import ./plain_round { Candidate, plain_round }
import ./plain_tank { PlainTank }
import ./roads { Road, TruckSize }
import ./scene {
  add_filling_point, add_neighborhood, add_tank, appoint, ask, expect_refusal, in_town, join,
  Person, reports, says, Town,
}

type Pick = Int where 0 <= it <= 6
type Hours = Int where 1 <= it <= 7
type TruckLoad = Int where 1 <= it <= 9000
type Portion = nothing | a_little | half | all
type Point = dam | borehole  // The borehole only serves Vlei.

type TankChange =
  | road(Road)
  | in_service(Bool)
  | capacity(TruckLoad)
  | reserve(TruckLoad)
  | people(Pick)
  | daily_use(TruckLoad)

type TruckChange = size(TruckSize) | capacity(TruckLoad) | in_service(Bool) | hand_over

type Action =
  | ask(Pick, Point, TruckLoad?)
  | deliver(Pick, Portion)
  | confirm(Pick, Portion, level: Portion?)
  | settle(Pick)
  | report(Pick, Portion)
  | call_off(Pick)
  | change_tank(Pick, TankChange)
  | change_truck(Pick, TruckChange)
  | pass(Hours)
  | crash

// A tank then has no more events than its gauge remembers.
type Actions = List<Action> where it.size <= 24

fn Portion.of(self, liters: Int) -> Int {
  match self {
    :nothing => 0
    :a_little => liters / 50
    :half => liters / 2
    :all => liters
  }
}

fn time_at(reply: Reply, field: Str) -> Moment {
  time.parse(reply.text_at(field)) else panic("that's a time")
}

data Entry {
  id: Text,
  round: Text,
  driver: Int,
  truck: Int,
  tank: Int,
  planned: Int,
  planned_at: Moment,
  is_called_off: Bool = false,
  said: Int? = none,
  said_at: Moment? = none,
  seen: Int? = none,
  ruled: Int? = none,
}

fn Entry.is_coming(self) -> Bool {
  @said is none and @seen is none and not @is_called_off and Clock.now() < @planned_at + 12h
}

fn Entry.is_disputed(self) -> Bool {
  @said is some(said) and @seen is some(seen) and said != seen and @ruled is none
}

fn Entry.earns(self) -> Int {
  match (@ruled, @seen, @said) {
    (some(ruled), _, _) => ruled
    (none, none, _) => 0
    (none, some(seen), none) => seen
    (none, some(seen), some(said)) => min(seen, said)
  }
}

data Site {
  id: Text = "",
  name: Text,
  is_in_vlei: Bool = false,
  people: Int,  // No two have the same, so the queue has no ties.
  reserve: Int = 0,
  road: Road = :paved,
  in_service: Bool = true,
  water: PlainTank,
}

data Tanker { id: Text, driver: Int, size: TruckSize, capacity: Int, in_service: Bool = true }

fn Tanker.reaches(self, road: Road) -> Bool {
  match @size {
    :large => road is :paved
    :medium => road is :paved | :gravel
    :small => road is not :closed
  }
}

data Ledger {
  town: Town,
  vlei: Text,
  borehole: Text,
  drivers: List<Person>,
  trucks: List<Tanker>,
  tanks: List<Site> = [],
  entries: List<Entry> = [],
}

fn Ledger.coming_to(self, tank: Int) -> Int {
  @entries.filter(entry => entry.tank == tank and entry.is_coming()).sum(entry => entry.planned)
}

// ## Rounds

fn Ledger.has_just_skipped(self, driver: Int, tank: Int, now: Moment) -> Bool {
  @entries.filter(entry => entry.driver == driver and entry.tank == tank).any(entry => {
    entry.said == 0 and entry.said_at is some(at) and now - at < 4h
  })
}

fn Ledger.expected_drops(
  self,
  truck: Tanker,
  point: Point,
  load: Int,
  now: Moment,
) -> List<(Text, Int)> {
  var reached = List<Candidate>()
  for number, tank in @tanks {
    is_served = tank.in_service and (tank.is_in_vlei or point is :dam)
    if not is_served or not truck.reaches(tank.road) { continue }
    if @has_just_skipped(truck.driver, number, now) { continue }

    (water, coming) = (tank.water.latest(), @coming_to(number))
    reached.push(Candidate {
      name: tank.name,
      people: tank.people,
      capacity: water.capacity,
      reserve: tank.reserve,
      has: water.level_at(now) + coming,
      queued_at: water.topped_up(coming, now).queued_at(),
    })
  }

  plain_round(load, reached)
}

fn Ledger.ask(edit self, driver: Int, point: Point, wanted: TruckLoad?) {
  asked_at = Clock.now()
  from = if point is :dam { @town.dam } else { @borehole }
  round = scene.ask(@drivers[driver], from, wanted.map(liters => Int(liters)))
  number = @trucks.find_where(truck => truck.driver == driver)
    else return expect_refusal(round, 403, "no_truck")
  truck = @trucks[number]
  load: Int = wanted else truck.capacity
  if not truck.in_service { return expect_refusal(round, 409, "out_of_service") }
  if load > truck.capacity { return expect_refusal(round, 400, "bad_load") }
  if @entries.any(
    entry => entry.is_coming() and (entry.driver == driver or entry.truck == number)
  ) {
    return expect_refusal(round, 409, "round_open")
  }

  if round.status() != 201 {
    expect @expected_drops(truck, point, load, asked_at).is_empty()
    return expect_refusal(round, 409, "no_work")
  }

  planned_at = time_at(round, "stops.0.planned_at")
  drops = @expected_drops(truck, point, load, planned_at)
  expect scene.drops(round) == drops.map(((name, liters)) => "{name} {liters}").join(", ")
  for i, (name, planned) in drops {
    @entries.push(Entry {
      id: round.text_at("stops.{i}.id"),
      round: round.text_at("id"),
      driver,
      truck: number,
      tank: @tanks.find_where(tank => tank.name == name) else panic("it was a candidate"),
      planned,
      planned_at,
    })
  }
}

// ## Deliveries and reports

// Returns the place of one of the latest entries.
fn Ledger.recent(self, pick: Pick) -> Int { @entries.size - 1 - pick % @entries.size }

fn Ledger.count_water(edit self, place: Int, now: Moment) {
  entry = @entries[place]
  liters = entry.ruled else entry.seen else entry.said else panic("it has been answered")
  @tanks[entry.tank].water.hear(:delivery(entry.id, entry.planned_at, liters), now)
}

fn Ledger.deliver(edit self, place: Int, portion: Portion) {
  entry = @entries[place]
  liters = portion.of(entry.planned)
  reply = says(@drivers[entry.driver], entry.id, "delivery", liters)
  if entry.said is not none or entry.ruled is not none {
    return expect_refusal(reply, 409, "already_answered")
  }

  @entries[place].said = liters
  @entries[place].said_at = time_at(reply, "delivery.at")
  @count_water(place, time_at(reply, "delivery.at"))
}

fn Ledger.confirm(edit self, place: Int, portion: Portion, fullness: Portion?) {
  entry = @entries[place]
  liters = portion.of(entry.planned)
  level = fullness.map(part => part.of(@tanks[entry.tank].water.latest().capacity))
  reply = says(@town.thandi, entry.id, "confirmation", liters, level)
  if entry.seen is not none { return expect_refusal(reply, 409, "already_answered") }
  if liters == 0 and entry.said is none { return expect_refusal(reply, 409, "not_reported") }

  last_chance = if entry.said_at is some(at) { at + 1h } else { entry.planned_at + 12h }
  if level is not none and Clock.now() > last_chance {
    return expect_refusal(reply, 409, "stale_level")
  }

  now = time_at(reply, "confirmation.at")
  @entries[place].seen = liters
  @count_water(place, now)
  if level is some(seen) { @tanks[entry.tank].water.hear(:level(seen), now) }
}

fn Ledger.settle(edit self, place: Int) {
  entry = @entries[place]
  liters = ((entry.said else 0) + (entry.seen else 0)) / 2
  reply = says(@town.control, entry.id, "ruling", liters)
  if entry.ruled is not none { return expect_refusal(reply, 409, "already_answered") }
  if entry.seen is none or entry.seen == entry.said {
    return expect_refusal(reply, 409, "not_disputed")
  }

  expect reply.status() == 200

  @entries[place].ruled = liters
  @count_water(place, time_at(reply, "ruling.at"))
}

fn Ledger.report(edit self, number: Int, portion: Portion) {
  edit tank = @tanks[number]
  level = portion.of(tank.water.latest().capacity)
  reply = reports(@town.thandi, tank.id, level)
  tank.water.hear(:level(level), time_at(reply, "reported_at"))
}

// ## The control room's changes

// No reply says at which millisecond a tank was set up or changed, so this reads it from the row.
fn saved_at(id: Str) -> Moment {
  rows = scenarios.stored_rows("tanks")
  row = rows.first_where(it => it.key.contains(id)) else panic("it has been saved")
  at = Moment.from_ms(json.parse(row.value).at("gauge").at("estimate").at("as_of").int())
  expect Clock.now() - 1s <= at <= Clock.now()
  at
}

fn Ledger.change_tank(edit self, number: Int, change: TankChange) {
  edit tank = @tanks[number]
  (water, people) =
    (tank.water.latest(), number + 10 + 70 * if change is :people(n) { n } else { 0 })
  (body, is_valid) = match change {
    :road(road) => (json.object().put("road", road.name), true)
    :in_service(is_on) => (json.object().put("in_service", is_on), true)
    :capacity(liters) => (json.object().put("capacity", liters), liters * 9 >= tank.reserve * 10)
    :reserve(liters) =>
      (json.object().put("reserve", liters), tank.reserve > 0 and liters * 10 <= water.capacity * 9)
    :people(_) => (json.object().put("people", people), true)
    :daily_use(liters) => (json.object().put("daily_use", liters), true)
  }

  expect @town.control.patch("/tanks/{tank.id}", body.finish()).status()
    == if is_valid { 200 } else { 400 }
  if not is_valid { return }

  match change {
    :road(road) => tank.road = road
    :in_service(is_on) => tank.in_service = is_on
    :capacity(liters) => if liters != water.capacity {
      tank.water.hear(:capacity(liters), saved_at(tank.id))
    }
    :reserve(liters) => tank.reserve = liters
    :people(_) => tank.people = people
    :daily_use(liters) => if liters != water.daily_use {
      tank.water.hear(:daily_use(liters), saved_at(tank.id))
    }
  }
}

fn Ledger.change_truck(edit self, number: Int, change: TruckChange) {
  spare = 3 - @trucks[0].driver - @trucks[1].driver  // Three drivers share two trucks.
  edit truck = @trucks[number]
  match change {
    :size(size) => truck.size = size
    :capacity(liters) => truck.capacity = liters
    :in_service(is_on) => truck.in_service = is_on
    :hand_over => truck.driver = spare
  }

  body = json.object()
    .put("size", truck.size.name)
    .put("capacity", truck.capacity)
    .put("in_service", truck.in_service)
    .put("driver", @drivers[truck.driver].id)
  expect @town.control.patch("/trucks/{truck.id}", body.finish()).status() == 200
}

// ## Running a day

fn Ledger.act(edit self, action: Action) {
  match action {
    :ask(driver, point, load) => @ask(driver % @drivers.size, point, load)
    :deliver(pick, portion) => @deliver(@recent(pick), portion)
    :confirm(pick, portion, level) => @confirm(@recent(pick), portion, level)
    :settle(pick) => @settle(@recent(pick))
    :report(tank, portion) => @report(tank, portion)
    :call_off(pick) => {
      round = copy @entries[pick % @entries.size].round
      expect @town.control.post("/rounds/{round}/call-off", "").status() == 200
      for edit entry in @entries {
        if entry.round == round { entry.is_called_off = true }
      }
    }
    :change_tank(tank, change) => @change_tank(tank, change)
    :change_truck(truck, change) => @change_truck(truck % @trucks.size, change)
    :pass(hours) => {
      move_clock(hours * 1h)
      wait(5s)
    }
    :crash => {
      kill()
      start([])
    }
  }
}

fn Ledger.compare_tanks(self) {
  asked_at = Clock.now()
  shown = @town.control.get("/tanks")
  for number, tank in @tanks {
    (water, item) = (tank.water.latest(), "items.{number}")
    expect shown.text_at("{item}.name") == tank.name
    expect water.level_at(Clock.now()) <= shown.int_at("{item}.level") <= water.level_at(asked_at)
    expect time_at(shown, "{item}.dry_at") == water.dry_at()
    expect shown.int_at("{item}.daily_use") == water.daily_use
    expect shown.int_at("{item}.on_the_way") == @coming_to(number)
    unconfirmed = @entries.filter(entry => entry.tank == number and entry.seen is none)
    expect shown.int_at("{item}.unconfirmed") == unconfirmed.sum(entry => entry.said else 0)
  }

  board = @town.control.get("/boards/running-dry")
  queue = @tanks.filter(tank => tank.in_service).sorted_by(tank => tank.water.latest().dry_at())
  expect List.filled_by(board.int_at("items.size"), i => board.text_at("items.{i}.name"))
    == queue.map(tank => tank.name)
}

fn Ledger.compare_credit(self) {
  for number, driver in @drivers {
    earned = @entries.filter(entry => entry.driver == number).sum(entry => entry.earns())
    expect driver.get("/me").int_at("credited") == earned
  }

  expect @town.control.get("/stops?status=disputed").int_at("items.size")
    == @entries.count(entry => entry.is_disputed())

  board = @town.control.get("/boards/neighborhoods?first=2027-03-01")
  for item in ["items.0", "items.1"] {
    is_vlei = board.text_at("{item}.name") == "Vlei"
    here = @entries.filter(entry => @tanks[entry.tank].is_in_vlei == is_vlei)
    for (field, is_clinic) in [("liters", false), ("clinic_liters", true)] {
      of_kind = here.filter(entry => (@tanks[entry.tank].reserve > 0) == is_clinic)
      expect board.int_at("{item}.{field}") == of_kind.sum(entry => entry.earns())
    }

    streets = @tanks.filter(tank => tank.is_in_vlei == is_vlei and tank.reserve == 0)
    expect board.int_at("{item}.people") == streets.sum(tank => tank.people)
  }
}

// A tank of 5,000 liters that uses 100 an hour.
fn water_at(level: Int, now: Moment = Moment.epoch()) -> PlainTank {
  PlainTank(5000, level, 2400, now)
}

fn Ledger.add_site(edit self, take tank: Site) {
  Site { name, people, reserve, road, .. } = tank
  level = tank.water.latest().level
  neighborhood = if tank.is_in_vlei { @vlei } else { @town.hill }
  id = add_tank(
    @town.control,
    neighborhood,
    name,
    people,
    level: level,
    reserve: reserve,
    road: road,
  )
  appoint(@town.control, id, @town.thandi)
  @tanks.push(Site { ..tank, id, water: water_at(level, saved_at(id)) })
}

fn Ledger.new(town: Town) -> Ledger {
  (vlei, zodwa) = (add_neighborhood(town.control, "Vlei"), join("zodwa"))
  serves_both = json.object().put("neighborhoods", [town.hill, vlei]).finish()
  expect town.control.patch("/filling-points/{town.dam}", serves_both).status() == 200
  corner_dry_at = time_at(town.control.get("/tanks/{town.tank}"), "dry_at")
  var ledger = Ledger {
    town,
    vlei,
    borehole: add_filling_point(town.control, "Borehole", [vlei]),
    drivers: [town.sipho, zodwa, join("musa")],
    trucks: [
      Tanker { id: town.truck, driver: 0, size: :medium, capacity: 6000 },
      Tanker {
        id: scene.add_truck(town.control, "ND 2", zodwa),
        driver: 1,
        size: :small,
        capacity: 9000,
      },
    ],
    tanks: [Site { id: town.tank, name: "Corner", people: 100, water: water_at(0, corner_dry_at) }],
  }

  ledger.change_truck(1, :size(:small))
  for tank in [
    Site { name: "Hill clinic", people: 31, reserve: 3000, water: water_at(3200) },
    Site { name: "Vlei clinic", is_in_vlei: true, people: 92, reserve: 1000, water: water_at(0) },
    Site { name: "Flats", is_in_vlei: true, people: 403, road: :gravel, water: water_at(700) },
    Site { name: "Alley", is_in_vlei: true, people: 24, road: :narrow, water: water_at(2500) },
    Site { name: "School", people: 155, water: water_at(5000) },
    Site { name: "Market", people: 66, road: :gravel, water: water_at(1500) },
  ] {
    ledger.add_site(tank)
  }

  ledger
}

fn run_day(actions: [Action]) {
  in_town(town => {
    var ledger = Ledger(town)
    ledger.ask(0, :dam, none)
    for action in actions {
      ledger.act(action)
      ledger.compare_tanks()
      ledger.compare_credit()
    }
  })
}

test "the server agrees with a plain ledger" (actions: Actions) with scenarios {
  set_time_limit(5m)
  run_day(actions)
}

// Few drawn days get this far.
test "the server agrees with the ledger through late answers, disputes and changes" with scenarios {
  run_day([
    :pass(1),
    :report(0, :half),
    :deliver(2, :nothing),
    :confirm(2, :all, none),
    :settle(2),
    :ask(1, :borehole, 3000),
    :change_truck(0, :hand_over),
    :ask(2, :dam, none),
    :pass(7),
    :change_tank(1, :reserve(4500)),
    :change_tank(2, :reserve(4000)),
    :change_tank(3, :capacity(900)),
    :pass(5),
    :ask(2, :dam, 2500),
    :confirm(6, :half, :half),
    :confirm(6, :half, none),
    :crash,
    :call_off(4),
    :change_tank(0, :daily_use(9000)),
    :change_tank(5, :people(6)),
    :change_tank(4, :in_service(false)),
    :change_truck(1, :size(:large)),
    :ask(1, :dam, none),
    :deliver(0, :all),
  ])
}

test "the server agrees with the ledger through skips and token drops" with scenarios {
  run_day([
    :pass(5),
    :deliver(0, :nothing),
    :deliver(1, :a_little),
    :deliver(2, :nothing),
    :confirm(2, :a_little, :a_little),
    :call_off(0),
    :ask(0, :dam, none),
    :call_off(4),
    :change_truck(0, :hand_over),
    :ask(2, :dam, 500),
    :pass(3),
    :change_truck(1, :hand_over),
    :ask(0, :dam, 500),
    :deliver(0, :nothing),
    :pass(1),
    :ask(0, :dam, none),
  ])
}

test "the server agrees with the ledger on which levels come too late" with scenarios {
  run_day([
    :deliver(0, :all),
    :pass(1),
    :confirm(0, :all, :all),
    :confirm(1, :all, :half),
    :pass(7),
    :pass(4),
    :confirm(2, :half, :all),
    :deliver(2, :half),
    :confirm(2, :half, :all),
  ])
}

test "the server agrees with the ledger on rulings where the driver has said nothing"
    with scenarios {
  run_day([
    :call_off(0),
    :settle(0),
    :confirm(0, :all, none),
    :confirm(1, :all, :all),
    :pass(3),
    :report(0, :half),
    :settle(0),
    :crash,
    :settle(1),
    :deliver(0, :all),
    :settle(0),
    :ask(0, :dam, none),
  ])
}
