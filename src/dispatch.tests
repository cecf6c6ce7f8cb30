// Runs generated days on the server and on a plain ledger of stops, written from the spec's words,
// and compares the two after every action.
import json
import tasks
import time
import server/scenarios { kill, move_clock, Reply, start, wait }
import ./scene { add_tank, appoint, in_town, Person, says, Town }

type Pick = Int where 0 <= it <= 5
type TruckLoad = Int where 1 <= it <= 6000
type Portion = nothing | half | all

type Action =
  | ask(Pick, TruckLoad)
  | deliver(Pick, Portion)
  | confirm(Pick, Portion)
  | settle(Pick)
  | report(Pick, Portion)
  | call_off(Pick)
  | pass_five_hours
  | crash

type Actions = List<Action> where it.size <= 24

fn Portion.of(self, liters: Int) -> Int {
  match self {
    :nothing => 0
    :half => liters / 2
    :all => liters
  }
}

data Entry {
  id: Text,
  round: Text,
  driver: Int,
  tank: Text,
  planned: Int,
  hours_old: Int = 0,
  is_called_off: Bool = false,
  said: Int? = none,
  seen: Int? = none,
  ruled: Int? = none,
}

fn Entry.is_coming(self) -> Bool {
  @said is none and @seen is none and not @is_called_off and @hours_old < 12
}

fn Entry.earns(self) -> Int {
  match (@ruled, @seen, @said) {
    (some(ruled), _, _) => ruled
    (none, none, _) => 0
    (none, some(seen), none) => seen
    (none, some(seen), some(said)) => min(seen, said)
  }
}

data Ledger { town: Town, drivers: List<Person>, tanks: List<Text>, entries: List<Entry> = [] }

fn Ledger.coming_to(self, tank: Str) -> Int {
  @entries.filter(entry => entry.tank == tank and entry.is_coming()).sum(entry => entry.planned)
}

// What the control room can see of a tank before a round is planned.
data Seen { id: Text, room: Int, is_short: Bool, has_water_coming: Bool, dry_at: Moment }

fn Ledger.look_at(self, id: Str) -> Seen {
  tank = @town.control.get("/tanks/{id}")
  expected = tank.int_at("level") + @coming_to(id)
  Seen {
    id,
    room: tank.int_at("capacity") - expected,
    is_short: expected < tank.int_at("reserve"),
    has_water_coming: @coming_to(id) > 0,
    dry_at: time.parse(tank.text_at("dry_at")) else panic("that's a time"),
  }
}

fn Ledger.ask(edit self, driver: Int, load: Int) {
  before = @tanks.map(id => @look_at(id))
  round = @town.ask(@drivers[driver], load)
  is_busy = @entries.any(entry => entry.driver == driver and entry.is_coming())
  has_work = before.any(tank => tank.is_short or tank.room >= 500)
  expect round.status() == if is_busy or not has_work { 409 } else { 201 }
  if round.status() != 201 { return }

  added = List.filled_by(round.int_at("stops.size"), i => Entry {
    id: round.text_at("stops.{i}.id"),
    round: round.text_at("id"),
    driver,
    tank: round.text_at("stops.{i}.tank"),
    planned: round.int_at("stops.{i}.planned"),
  })

  expect 1 <= added.size <= 4 and added.sum(entry => entry.planned) <= load
  for tank in before {
    planned = added.filter(entry => entry.tank == tank.id).sum(entry => entry.planned)
    expect planned <= max(tank.room, 0)
    if planned > 0 or (tank.room < 500 and not tank.is_short) { continue }

    for served in before.filter(other => added.any(entry => entry.tank == other.id)) {
      expect served.is_short or not tank.is_short
      if served.is_short == tank.is_short and not tank.has_water_coming {
        expect served.dry_at <= tank.dry_at
      }
    }
  }

  @entries.append(added)
}

fn Ledger.answer(edit self, pick: Pick, action: Action) {
  edit entry = @entries[@entries.size - 1 - pick % @entries.size]
  match action {
    :deliver(_, portion) => {
      liters = portion.of(entry.planned)
      status = says(@drivers[entry.driver], entry.id, "delivery", liters).status()
      expect status == if entry.said is none { 200 } else { 409 }
      if status == 200 { entry.said = liters }
    }
    :confirm(_, portion) => {
      liters = portion.of(entry.planned)
      status = says(@town.thandi, entry.id, "confirmation", liters).status()
      may_answer = entry.seen is none and (liters > 0 or entry.said is not none)
      expect status == if may_answer { 200 } else { 409 }
      if status == 200 { entry.seen = liters }
    }
    else => {
      liters = ((entry.said else 0) + (entry.seen else 0)) / 2
      status = says(Person { id: "", client: @town.control }, entry.id, "ruling", liters).status()
      is_disputed = entry.said is some(said) and entry.seen is some(seen) and said != seen
      expect status == if is_disputed and entry.ruled is none { 200 } else { 409 }
      if status == 200 { entry.ruled = liters }
    }
  }
}

fn Ledger.act(edit self, action: Action) {
  match action {
    :ask(driver, load) => @ask(driver % @drivers.size, load)
    :deliver(pick, _) | :confirm(pick, _) | :settle(pick) => @answer(pick, action)
    :report(tank, portion) => {
      level = json.object().put("level", portion.of(5000)).finish()
      expect @town.thandi.client.post("/tanks/{@tanks[tank]}/level", level).status() == 200
    }
    :call_off(pick) => {
      round = copy @entries[pick % @entries.size].round
      expect @town.control.post("/rounds/{round}/call-off", "").status() == 200
      for edit entry in @entries {
        if entry.round == round { entry.is_called_off = true }
      }
    }
    :pass_five_hours => {
      move_clock(5h)
      wait(5s)
      for edit entry in @entries { entry.hours_old += 5 }
    }
    :crash => {
      kill()
      start([])
    }
  }
}

fn Ledger.compare(self) {
  for id in @tanks {
    expect @town.control.get("/tanks/{id}").int_at("on_the_way") == @coming_to(id)
  }

  for number, driver in @drivers {
    earned = @entries.filter(entry => entry.driver == number).sum(entry => entry.earns())
    expect driver.client.get("/me").int_at("credited") == earned
  }

  hill = @town.control.get("/boards/neighborhoods")
  expect hill.int_at("items.0.liters") + hill.int_at("items.0.clinic_liters")
    == @entries.sum(entry => entry.earns())
}

test "the server agrees with a plain ledger" (actions: Actions) with scenarios {
  set_time_limit(5m)
  in_town(town => {
    var tanks: List<Text> = [town.tank]
    for number, details in [
      `"people":30,"kind":"clinic","reserve":3000,"level":3200`,
      `"people":90,"kind":"clinic","reserve":1000`,
      `"people":400,"level":700`,
      `"people":20,"level":2500`,
      `"people":150,"level":5000`,
    ] {
      id = add_tank(town.control, town.hill, "Tank {number}", details)
      appoint(town.control, id, town.thandi)
      tanks.push(id)
    }

    var ledger = Ledger { town, drivers: [town.sipho, town.hire("zodwa")], tanks }
    ledger.ask(0, 6000)
    for action in actions {
      ledger.act(action)
      ledger.compare()
    }
  })
}

fn with_key(person: Person, key: Str) -> Person {
  Person { ..person, client: person.client.with_header("idempotency-key", key) }
}

// Sipho's delivery and Thandi's confirmation of it, and Zodwa's request for work.
fn busy_minute(town: Town, zodwa: Person, stop: Str) -> List<Reply> {
  tasks.map_index(3, i => match i {
    0 => says(with_key(town.sipho, "delivery"), stop, "delivery", 3000)
    1 => says(with_key(town.thandi, "confirmation"), stop, "confirmation", 3000)
    else => town.ask(with_key(zodwa, "round"))
  })
}

test "whatever fails, what was acknowledged is kept, and a retry doesn't count twice"
    with scenarios {
  set_time_limit(5m)
  in_town(town => {
    (zodwa, stop) = (town.hire("zodwa"), town.plan_stop(3000))
    _ = town.control.patch("/tanks/{town.tank}", `{"daily_use":1}`)
    replies = simulate(() => busy_minute(town, zodwa, stop))
    if replies[1].end is :status(200) {
      expect town.sipho.client.get("/me").int_at("credited") == 3000
    }

    if replies[2].end is :status(201) { expect town.tank_has("on_the_way") >= 2000 }

    expect busy_minute(town, zodwa, stop).map(reply => reply.status()) == [200, 200, 201]
    expect town.sipho.client.get("/me").int_at("credited") == 3000
    expect town.tank_has("level") == 3000 and town.tank_has("on_the_way") == 2000
  })
}
