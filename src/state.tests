// These tests break each rule in `State.rules` on purpose. The routes never do, so nothing else
// would notice if a rule were weakened or removed.
import ./amounts { Capacity }
import ./stop { Answer, Plan }

const noon = Moment.from_seconds(1_800_000_000)

// Thandi is the steward of one tank, which has 1,000 of its 5,000 liters. Sipho drives.
fn town() -> State {
  var state = State {}
  state.neighborhoods.insert("hill", Neighborhood { name: "Hill" })
  state.tanks.insert("tank", Tank {
    name: "Tank",
    address: "",
    neighborhood: "hill",
    kind: :street,
    people: 100,
    reserve: 0,
    road: :gravel,
    in_service: true,
    gauge: Gauge(Estimate(5000, 1000, 2400, noon)),
  })

  state.stewards.insert(("tank", "thandi"), Steward { since: noon })
  truck = Truck { name: "ND 1", size: :medium, capacity: 6000, driver: "sipho", in_service: true }
  state.trucks.insert("truck", truck)
  state
}

// Returns the rule that `user_id` breaks by making this edit, or "" if the edit is allowed.
fn broken_rule(before: State, user_id: Str, make_edit: fn(edit State)) -> Text {
  role = if user_id == "control" { control_role } else { 0 }
  var after = copy before, tx = saved_state.fake_tx(user_id, noon, role)
  make_edit(edit after)
  saved_state.run_rules(before, after, edit tx)
  if tx.broken_rule is some(rule) { "{rule.text()}" } else { "" }
}

test "only the control room sets things up" {
  rule = "only the control room sets things up"
  vlei = Neighborhood { name: "Vlei" }
  expect broken_rule(town(), "control", state => state.neighborhoods.put("vlei", vlei)) == ""
  expect broken_rule(town(), "sipho", state => state.neighborhoods.put("vlei", vlei)) == rule
  expect broken_rule(town(), "sipho", state => state.stewards.remove(("tank", "thandi"))) == rule
  expect broken_rule(town(), "sipho", state => state.trucks.remove("truck")) == rule
  own = Contractor { name: "Sipho's", rate: 1_000_000 }
  expect broken_rule(town(), "sipho", state => state.contractors.put("own", own)) == rule
  dam = FillingPoint { name: "Dam", neighborhoods: Set(), is_open: true }
  expect broken_rule(town(), "sipho", state => state.filling_points.put("dam", dam)) == rule
  expect broken_rule(town(), "thandi", state => change_tank(edit state, tank => tank.people = 900))
    == rule
}

fn change_tank(edit state: State, make_edit: fn(edit Tank)) {
  expect state.tanks.update("tank", make_edit)
}

fn shrink(edit state: State) {
  change_tank(edit state, tank => tank.gauge.record(:capacity(100), noon))
}

test "only the control room sets a tank's capacity" {
  expect broken_rule(town(), "control", shrink) == ""
  expect broken_rule(town(), "thandi", shrink) == "only the control room sets a tank's capacity"
}

type Tenths = Int where 0 <= it <= 9

fn make_clinic(edit state: State, capacity: Capacity, reserve: Tenths) {
  var gauge = state.tank("tank").gauge
  if capacity != gauge.estimate.capacity { gauge.record(:capacity(capacity), noon) }
  clinic = Tank { ..state.tank("tank"), kind: :clinic, reserve: capacity * reserve / 10, gauge }
  state.tanks.put("tank", clinic)
}

test "the control room may go from any capacity and reserve to any other" (
  first: (Capacity, Tenths),
  second: (Capacity, Tenths),
) {
  var state = town()
  make_clinic(edit state, first.0, first.1)
  expect broken_rule(state, "control", it => make_clinic(edit it, second.0, second.1)) == ""
}

fn report_dry(edit state: State) {
  change_tank(edit state, tank => tank.gauge.record(:report(0), noon))
}

test "only a tank's stewards report its level" {
  expect broken_rule(town(), "thandi", report_dry) == ""
  for other in ["sipho", "control"] {
    expect broken_rule(town(), other, report_dry) == "only a tank's stewards report its level"
  }
}

fn plan_for(round: Str, liters: Liters) -> Plan {
  Plan {
    round,
    driver: "sipho",
    truck: "truck",
    tank: "tank",
    neighborhood: "hill",
    kind: :street,
    liters,
    at: noon,
  }
}

// Adds a round with one stop, which has the same id.
fn add_round(edit state: State, id: Str, load: Load, liters: Liters) {
  round = Round {
    driver: "sipho",
    truck: "truck",
    filling_point: "dam",
    load,
    at: noon,
    stops: [id],
  }

  state.rounds.insert(id, round)
  state.stops.insert(id, Stop(plan_for(id, liters)))
}

// The town, with 3,000 liters on their way to its tank.
fn busy_town() -> State {
  var state = town()
  add_round(edit state, "first", 3000, 3000)
  state
}

test "a round's drops fit in its truck" {
  rule = "a round's drops fit in its truck"
  expect broken_rule(town(), "sipho", state => add_round(edit state, "a", 3000, 3000)) == ""
  expect broken_rule(town(), "sipho", state => add_round(edit state, "a", 3000, 3001)) == rule
  expect broken_rule(town(), "sipho", state => add_round(edit state, "a", 6001, 3000)) == rule
  expect broken_rule(
    busy_town(),
    "sipho",
    state => state.stops.insert("b", Stop(plan_for("first", 1))),
  ) == rule
}

test "a drop fits in its tank, with all that's on its way" {
  expect broken_rule(busy_town(), "sipho", state => add_round(edit state, "a", 6000, 1000)) == ""
  expect broken_rule(busy_town(), "sipho", state => add_round(edit state, "a", 6000, 1001))
    == "a drop fits in its tank, with all that's on its way"
}

test "a truck is only sent where it can go" {
  var flooded = town()
  change_tank(edit flooded, tank => tank.road = :closed)
  expect broken_rule(flooded, "sipho", state => add_round(edit state, "a", 100, 100))
    == "a truck is only sent where it can go"
}

const amanzi = Hire { contractor: "amanzi", rate: 8550 }

// The town, with its truck hired from Amanzi.
fn hired_town() -> State {
  var state = town()
  state.contractors.insert("amanzi", Contractor { name: "Amanzi", rate: 8550 })
  state.contractors.insert("bulk", Contractor { name: "Bulk", rate: 8550 })
  expect state.trucks.update("truck", truck => truck.contractor = "amanzi")
  state
}

fn add_hired_round(edit state: State, id: Str, hire: Hire?) {
  add_round(edit state, id, 3000, 3000)
  state.stops.put(id, Stop(Plan { ..plan_for(id, 3000), hire }))
}

test "a stop is planned with its truck's contractor and rate" {
  rule = "a stop is planned with its truck's contractor and rate"
  expect broken_rule(hired_town(), "sipho", it => add_hired_round(edit it, "a", amanzi)) == ""
  expect broken_rule(town(), "sipho", it => add_hired_round(edit it, "a", amanzi)) == rule
  wrong: Hire? = each(none, Hire { ..amanzi, rate: 9000 }, Hire { ..amanzi, contractor: "bulk" })
  expect broken_rule(hired_town(), "sipho", it => add_hired_round(edit it, "a", wrong)) == rule
}

test "a plan is never changed" {
  rule = "a plan is never changed"
  expect broken_rule(busy_town(), "control", state => state.rounds.remove("first")) == rule
  expect broken_rule(busy_town(), "control", state => state.stops.remove("first")) == rule
  expect broken_rule(
    busy_town(),
    "control",
    state => state.stops.put("first", Stop(plan_for("first", 1))),
  ) == rule
}

fn says(person: Str, liters: Liters) -> Answer { Answer { person, liters, note: "", at: noon } }

// Puts a stop with just these answers in place of the busy town's, and tells its tank.
fn answer(edit state: State, driver: Liters?, steward: (Text, Liters)? = none) {
  is_first = state.stop("first").poured() is none
  answer_quietly(edit state, driver, steward)
  liters = state.stop("first").poured() else 0
  if is_first { pour(edit state, liters) } else { correct_pour(edit state, liters) }
}

fn pour(edit state: State, liters: Liters) {
  window = Window { first: noon, last: noon + 12h }
  change_tank(edit state, tank => tank.gauge.pour("first", liters, window, noon))
}

fn correct_pour(edit state: State, liters: Liters) {
  change_tank(edit state, tank => tank.gauge.correct_pour("first", liters))
}

fn answer_quietly(edit state: State, driver: Liters?, steward: (Text, Liters)? = none) {
  var stop = Stop(plan_for("first", 3000))
  if driver is some(liters) {
    stop.deliver(says("sipho", liters)) catch _ { panic("refused") }
  }

  if steward is some((person, liters)) {
    stop.confirm(says(person, liters)) catch _ { panic("refused") }
  }

  state.stops.put("first", stop)
}

test "a stop is reported once, by its driver" {
  rule = "a stop is reported once, by its driver"
  var state = busy_town()
  expect broken_rule(state, "sipho", it => answer(edit it, 3000)) == ""
  expect broken_rule(state, "control", it => answer(edit it, 3000)) == rule
  answer(edit state, 3000)
  expect broken_rule(state, "sipho", it => answer(edit it, 2000)) == rule
}

test "a stop is confirmed once, by its tank's steward" {
  rule = "a stop is confirmed once, by its tank's steward"
  var state = busy_town()
  expect broken_rule(state, "thandi", it => answer(edit it, none, ("thandi", 9))) == ""
  expect broken_rule(state, "sipho", it => answer(edit it, none, ("thandi", 9))) == rule
  expect broken_rule(state, "control", it => answer(edit it, none, ("control", 9))) == rule
  answer(edit state, none, ("thandi", 9))
  expect broken_rule(state, "thandi", it => answer(edit it, none, ("thandi", 3000))) == rule
  expect broken_rule(state, "thandi", it => answer(edit it, none)) == rule
}

fn settle(edit state: State, person: Str, liters: Liters) {
  answer(edit state, 3000, ("thandi", 0))
  expect state.stops.update("first", stop => stop.settle(says(person, liters))) catch _ { false }
  correct_pour(edit state, liters)
}

test "a dispute is settled once, by the control room" {
  rule = "a dispute is settled once, by the control room"
  var state = busy_town()
  answer(edit state, 3000, ("thandi", 0))
  expect broken_rule(state, "control", it => settle(edit it, "control", 9)) == ""
  expect broken_rule(state, "lindi", it => settle(edit it, "lindi", 9)) == rule
  settle(edit state, "control", 9)
  expect broken_rule(state, "control", it => settle(edit it, "control", 3000)) == rule
}

test "a tank gets the water that its stops are said to have brought" {
  rule = "a tank gets the water that its stops are said to have brought"
  var state = busy_town()
  expect broken_rule(state, "sipho", it => answer_quietly(edit it, 3000)) == rule
  expect broken_rule(state, "sipho", it => {
    answer_quietly(edit it, 3000)
    pour(edit it, each(2999, 3001))
  }) == rule

  // A confirmation corrects the driver's figure, and may come with a level.
  answer(edit state, 3000)
  expect broken_rule(state, "thandi", it => answer_quietly(edit it, 3000, ("thandi", 9))) == rule
  expect broken_rule(state, "thandi", it => {
    answer_quietly(edit it, 3000, ("thandi", 3000))
    pour(edit it, 3000)
  }) == rule

  expect broken_rule(state, "thandi", it => {
    answer(edit it, 3000, ("thandi", 9))
    report_dry(edit it)
  }) == ""
}

fn use_less(edit state: State) {
  change_tank(edit state, tank => tank.gauge.record(:daily_use(1), noon))
}

const has_cause = "an estimate only moves by a delivery, a report or a setting"

test "only the control room sets a tank's rate of use" {
  expect broken_rule(town(), "control", use_less) == ""
  expect broken_rule(town(), each("sipho", "thandi"), use_less) == has_cause

  // Nor can it be slipped in with something that the caller may do.
  expect broken_rule(town(), "thandi", state => {
    use_less(edit state)
    report_dry(edit state)
  }) == has_cause

  expect broken_rule(busy_town(), "sipho", state => {
    answer(edit state, 3000)
    use_less(edit state)
  }) == "a tank gets the water that its stops are said to have brought"
}

test "nobody changes a level without a report or an answer" {
  anyone = each("sipho", "thandi", "control")
  var state = busy_town()
  full = Gauge(Estimate(5000, 5000, 2400, noon))
  expect broken_rule(state, anyone, it => change_tank(edit it, tank => tank.gauge = full))
    == has_cause
  expect broken_rule(state, anyone, it => pour(edit it, 3000)) == has_cause
  answer(edit state, 3000)
  expect broken_rule(state, anyone, it => correct_pour(edit it, 0)) == has_cause
}

test "a second report in the same instant still has to be a steward's" {
  var state = town()
  change_tank(edit state, tank => tank.gauge.record(:report(900), noon))
  expect broken_rule(state, "thandi", report_dry) == ""
  expect broken_rule(state, each("sipho", "control"), report_dry) == has_cause
}
