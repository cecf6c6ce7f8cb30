// These tests break each rule on purpose. The routes never do, so nothing else
// would notice if a rule were weakened or removed.
import ./amounts { Capacity }
import ./billing
import ./estimate { Estimate }
import ./gauge { Gauge, Window }
import ./statement { Signature }
import ./stop { Answer, Plan }

const noon = Moment.from_seconds(1_800_000_000)

// Thandi is the steward of one tank, which has 1,000 of its 5,000 liters. Sipho drives.
fn town() -> State {
  var state = State {}
  state.neighborhoods.insert("hill", Neighborhood { name: "Hill" })
  state.tanks.insert("tank", Tank {
    name: "Tank",
    address: "",
    neighborhood: "hill",
    kind: :street,
    people: 100,
    reserve: 0,
    road: :gravel,
    in_service: true,
    gauge: Gauge(Estimate(5000, 1000, 2400, noon)),
  })

  state.stewards.insert(("tank", "thandi"), Steward { since: noon })
  truck = Truck { name: "ND 1", size: :medium, capacity: 6000, driver: "sipho", in_service: true }
  state.trucks.insert("truck", truck)
  state
}

// Returns the rule that `user_id` breaks by making this edit, or "" if the edit is allowed.
fn broken_rule(before: State, user_id: Str, make_edit: fn(edit State), now: Moment = noon) -> Text {
  role = if user_id is "control" | "clerk" { control_role } else { 0 }
  var after = copy before, tx = saved_state.fake_tx(user_id, now, role)
  make_edit(edit after)
  saved_state.run_rules(before, after, edit tx)
  if tx.broken_rule is some(rule) { "{rule.text()}" } else { "" }
}

test "only the control room sets things up" {
  rule = "only the control room sets things up"
  vlei = Neighborhood { name: "Vlei" }
  expect broken_rule(town(), "control", state => state.neighborhoods.put("vlei", vlei)) == ""
  expect broken_rule(town(), "sipho", state => state.neighborhoods.put("vlei", vlei)) == rule
  expect broken_rule(town(), "sipho", state => state.stewards.remove(("tank", "thandi"))) == rule
  expect broken_rule(town(), "sipho", state => state.trucks.remove("truck")) == rule
  own = Contractor { name: "Sipho's", rate: 1_000_000 }
  expect broken_rule(town(), "sipho", state => state.contractors.put("own", own)) == rule
  dam = FillingPoint { name: "Dam", neighborhoods: Set(), is_open: true }
  expect broken_rule(town(), "sipho", state => state.filling_points.put("dam", dam)) == rule
  expect broken_rule(town(), "thandi", state => change_tank(edit state, tank => tank.people = 900))
    == rule
}

fn change_tank(edit state: State, make_edit: fn(edit Tank)) {
  expect state.tanks.update("tank", make_edit)
}

fn shrink(edit state: State) {
  change_tank(edit state, tank => tank.gauge.set_capacity(100, noon))
}

test "only the control room sets a tank's capacity" {
  expect broken_rule(town(), "control", shrink) == ""
  expect broken_rule(town(), "thandi", shrink) == "only the control room sets a tank's capacity"
}

type Tenths = Int where 0 <= it <= 9

fn make_clinic(edit state: State, capacity: Capacity, reserve: Tenths) {
  var gauge = state.tank("tank").gauge
  if capacity != gauge.estimate.capacity { gauge.set_capacity(capacity, noon) }
  clinic = Tank { ..state.tank("tank"), kind: :clinic, reserve: capacity * reserve / 10, gauge }
  state.tanks.put("tank", clinic)
}

test "the control room may go from any capacity and reserve to any other" (
  first: (Capacity, Tenths),
  second: (Capacity, Tenths),
) {
  var state = town()
  make_clinic(edit state, first.0, first.1)
  expect broken_rule(state, "control", it => make_clinic(edit it, second.0, second.1)) == ""
}

fn report_dry(edit state: State) { change_tank(edit state, tank => tank.gauge.report(0, noon)) }

test "only a tank's stewards report its level" {
  expect broken_rule(town(), "thandi", report_dry) == ""
  for other in ["sipho", "control"] {
    expect broken_rule(town(), other, report_dry) == "only a tank's stewards report its level"
  }
}

fn plan_for(round: Str, liters: Liters) -> Plan {
  Plan {
    round,
    driver: "sipho",
    truck: "truck",
    tank: "tank",
    neighborhood: "hill",
    kind: :street,
    liters,
    at: noon,
  }
}

// Adds a round with one stop, which has the same id.
fn add_round(edit state: State, id: Str, load: Load, liters: Liters) {
  round = Round {
    driver: "sipho",
    truck: "truck",
    filling_point: "dam",
    load,
    at: noon,
    stops: [id],
  }

  state.rounds.insert(id, round)
  state.stops.insert(id, Stop(plan_for(id, liters)))
}

// The town, with 3,000 liters on their way to its tank.
fn busy_town() -> State {
  var state = town()
  add_round(edit state, "first", 3000, 3000)
  state
}

test "a round's drops fit in its truck" {
  rule = "a round's drops fit in its truck"
  expect broken_rule(town(), "sipho", state => add_round(edit state, "a", 3000, 3000)) == ""
  expect broken_rule(town(), "sipho", state => add_round(edit state, "a", 3000, 3001)) == rule
  expect broken_rule(town(), "sipho", state => add_round(edit state, "a", 6001, 3000)) == rule
  expect broken_rule(
    busy_town(),
    "sipho",
    state => state.stops.insert("b", Stop(plan_for("first", 1))),
  ) == rule
}

test "a drop fits in its tank, with all that's on its way" {
  expect broken_rule(busy_town(), "sipho", state => add_round(edit state, "a", 6000, 1000)) == ""
  expect broken_rule(busy_town(), "sipho", state => add_round(edit state, "a", 6000, 1001))
    == "a drop fits in its tank, with all that's on its way"
}

test "a truck is only sent where it can go" {
  var flooded = town()
  change_tank(edit flooded, tank => tank.road = :closed)
  expect broken_rule(flooded, "sipho", state => add_round(edit state, "a", 100, 100))
    == "a truck is only sent where it can go"
}

const amanzi = Hire { contractor: "amanzi", rate: 8550 }

// The town, with its truck hired from Amanzi.
fn hired_town() -> State {
  var state = town()
  state.contractors.insert("amanzi", Contractor { name: "Amanzi", rate: 8550 })
  state.contractors.insert("bulk", Contractor { name: "Bulk", rate: 8550 })
  expect state.trucks.update("truck", truck => truck.contractor = "amanzi")
  state
}

fn add_hired_round(edit state: State, id: Str, hire: Hire?) {
  add_round(edit state, id, 3000, 3000)
  state.stops.put(id, Stop(Plan { ..plan_for(id, 3000), hire }))
}

test "a stop is planned with its truck's contractor and rate" {
  rule = "a stop is planned with its truck's contractor and rate"
  expect broken_rule(hired_town(), "sipho", it => add_hired_round(edit it, "a", amanzi)) == ""
  expect broken_rule(town(), "sipho", it => add_hired_round(edit it, "a", amanzi)) == rule
  wrong: Hire? = each(none, Hire { ..amanzi, rate: 9000 }, Hire { ..amanzi, contractor: "bulk" })
  expect broken_rule(hired_town(), "sipho", it => add_hired_round(edit it, "a", wrong)) == rule
}

test "a plan is never changed" {
  rule = "a plan is never changed"
  expect broken_rule(busy_town(), "control", state => state.rounds.remove("first")) == rule
  expect broken_rule(busy_town(), "control", state => state.stops.remove("first")) == rule
  expect broken_rule(
    busy_town(),
    "control",
    state => state.stops.put("first", Stop(plan_for("first", 1))),
  ) == rule
}

fn says(person: Str, liters: Liters) -> Answer { Answer { person, liters, note: "", at: noon } }

// Puts a stop with just these answers in place of the busy town's, and tells its tank.
fn answer(edit state: State, driver: Liters?, steward: (Text, Liters)? = none, now: Moment = noon) {
  is_first = state.stop("first").poured() is none
  answer_quietly(edit state, driver, steward)
  liters = state.stop("first").poured() else 0
  if is_first { pour(edit state, liters, now) } else { correct_pour(edit state, liters) }
}

fn pour(edit state: State, liters: Liters, now: Moment = noon) {
  window = Window { first: noon, last: noon + 12h }
  change_tank(edit state, tank => tank.gauge.pour("first", liters, window, now))
}

fn correct_pour(edit state: State, liters: Liters) {
  change_tank(edit state, tank => tank.gauge.correct_pour("first", liters))
}

fn answer_quietly(edit state: State, driver: Liters?, steward: (Text, Liters)? = none) {
  var stop = Stop(plan_for("first", 3000))
  if driver is some(liters) {
    stop.deliver(says("sipho", liters)) catch _ { panic("refused") }
  }

  if steward is some((person, liters)) {
    stop.confirm(says(person, liters)) catch _ { panic("refused") }
  }

  state.stops.put("first", stop)
}

test "a stop is reported once, by its driver" {
  rule = "a stop is reported once, by its driver"
  var state = busy_town()
  expect broken_rule(state, "sipho", it => answer(edit it, 3000)) == ""
  expect broken_rule(state, "control", it => answer(edit it, 3000)) == rule
  answer(edit state, 3000)
  expect broken_rule(state, "sipho", it => answer(edit it, 2000)) == rule
}

test "a stop is confirmed once, by its tank's steward" {
  rule = "a stop is confirmed once, by its tank's steward"
  var state = busy_town()
  expect broken_rule(state, "thandi", it => answer(edit it, none, ("thandi", 9))) == ""
  expect broken_rule(state, "sipho", it => answer(edit it, none, ("thandi", 9))) == rule
  expect broken_rule(state, "control", it => answer(edit it, none, ("control", 9))) == rule
  answer(edit state, none, ("thandi", 9))
  expect broken_rule(state, "thandi", it => answer(edit it, none, ("thandi", 3000))) == rule
  expect broken_rule(state, "thandi", it => answer(edit it, none)) == rule
}

fn settle(edit state: State, person: Str, liters: Liters) {
  answer(edit state, 3000, ("thandi", 0))
  expect state.stops.update("first", stop => stop.settle(says(person, liters))) catch _ { false }
  correct_pour(edit state, liters)
}

test "a stop is ruled on once, by the control room" {
  rule = "a stop is ruled on once, by the control room"
  var state = busy_town()
  answer(edit state, 3000, ("thandi", 0))
  expect broken_rule(state, "control", it => settle(edit it, "control", 9)) == ""
  expect broken_rule(state, "lindi", it => settle(edit it, "lindi", 9)) == rule
  settle(edit state, "control", 9)
  expect broken_rule(state, "control", it => settle(edit it, "control", 3000)) == rule
}

test "a tank gets the water that its stops are said to have brought" {
  rule = "a tank gets the water that its stops are said to have brought"
  var state = busy_town()
  expect broken_rule(state, "sipho", it => answer_quietly(edit it, 3000)) == rule
  expect broken_rule(state, "sipho", it => {
    answer_quietly(edit it, 3000)
    pour(edit it, each(2999, 3001))
  }) == rule

  // A confirmation corrects the driver's figure, and may come with a level.
  answer(edit state, 3000)
  expect broken_rule(state, "thandi", it => answer_quietly(edit it, 3000, ("thandi", 9))) == rule
  expect broken_rule(state, "thandi", it => {
    answer_quietly(edit it, 3000, ("thandi", 3000))
    pour(edit it, 3000)
  }) == rule

  expect broken_rule(state, "thandi", it => {
    answer(edit it, 3000, ("thandi", 9))
    report_dry(edit it)
  }) == ""
}

// Thandi confirms the busy town's stop, and says that the tank is dry.
fn confirm_with_level(edit state: State, now: Moment) {
  answer(edit state, state.stop("first").delivery?.liters, ("thandi", 3000), now)
  change_tank(edit state, tank => tank.gauge.report(0, now))
}

test "a late answer about a stop brings no level" {
  var state = busy_town()
  (is_reported, limit) = each((true, noon + 1h), (false, noon + 12h))
  if is_reported { answer(edit state, 3000) }
  for (now, rule) in [(limit, ""), (limit + 1ms, "a late answer about a stop brings no level")] {
    expect broken_rule(state, "thandi", it => confirm_with_level(edit it, now), now) == rule
  }
}

fn use_less(edit state: State) {
  change_tank(edit state, tank => tank.gauge.set_daily_use(1, noon))
}

const has_cause = "an estimate only moves by a delivery, a report or a setting"

test "only the control room sets a tank's rate of use" {
  expect broken_rule(town(), "control", use_less) == ""
  expect broken_rule(town(), each("sipho", "thandi"), use_less) == has_cause

  // Nor can it be slipped in with something that the caller may do.
  expect broken_rule(town(), "thandi", state => {
    use_less(edit state)
    report_dry(edit state)
  }) == has_cause

  expect broken_rule(busy_town(), "sipho", state => {
    answer(edit state, 3000)
    use_less(edit state)
  }) == "a tank gets the water that its stops are said to have brought"
}

test "nobody changes a level without a report or an answer" {
  anyone = each("sipho", "thandi", "control")
  var state = busy_town()
  full = Gauge(Estimate(5000, 5000, 2400, noon))
  expect broken_rule(state, anyone, it => change_tank(edit it, tank => tank.gauge = full))
    == has_cause
  expect broken_rule(state, anyone, it => pour(edit it, 3000)) == has_cause
  answer(edit state, 3000)
  expect broken_rule(state, anyone, it => correct_pour(edit it, 0)) == has_cause
}

test "a second report in the same instant still has to be a steward's" {
  var state = town()
  change_tank(edit state, tank => tank.gauge.report(900, noon))
  expect broken_rule(state, "thandi", report_dry) == ""
  expect broken_rule(state, each("sipho", "control"), report_dry) == has_cause
}

// ## Statements

const today = calendar.day_of(noon)

fn by(person: Str) -> Signature { Signature { person, at: noon } }

// Adds one of Amanzi's stops, which Thandi has confirmed at 3,000 liters.
fn add_credit(edit state: State, id: Str, driver: Str = "sipho") {
  var stop = Stop(Plan { ..plan_for(id, 3000), driver, hire: amanzi })
  stop.confirm(says("thandi", 3000)) catch _ { panic("refused") }
  state.stops.put(id, stop)
  billing.update_unbilled(edit state, id)
}

// The town, with credit at the stop "first".
fn owing_town(driver: Str = "sipho") -> State {
  var state = hired_town()
  add_credit(edit state, "first", driver)
  state
}

const earned = Amount { liters: 3000, cents: 25_650 }

// The right statement for the owing town.
const first_statement = Statement {
  contractor: "amanzi",
  number: 1,
  through: today,
  total: earned,
  line_count: 1,
  issued: by("control"),
  status: :issued,
}

fn put_line(edit state: State, key: LineKey, amount: Amount = earned, is_void: Bool = false) {
  (_, stop) = key
  state.lines.put(key, Line { amount, is_void, rate: state.rate_of(stop) })
  billing.update_unbilled(edit state, stop)
}

// Saves the statement as "1", with one line for its total.
fn issue(edit state: State, statement: Statement = first_statement) {
  state.statements.put("1", statement)
  put_line(edit state, ("1", "first"), statement.total)
}

fn billed_town(driver: Str = "sipho") -> State {
  var state = owing_town(driver)
  issue(edit state)
  state
}

fn pay(edit state: State, person: Str) {
  expect state.statements.update("1", it => it.status = :paid(by(person), "EFT 1"))
}

fn void(edit state: State, person: Str) {
  expect state.statements.update("1", it => it.status = :void(by(person)))
  put_line(edit state, ("1", "first"), is_void: true)
}

test "only the control room keeps statements" {
  rule = "only the control room keeps statements"
  expect broken_rule(owing_town(), "control", it => issue(edit it)) == ""
  expect broken_rule(owing_town(), "thandi", it => issue(edit it)) == rule
  expect broken_rule(billed_town(), "thandi", it => pay(edit it, "thandi")) == rule
  expect broken_rule(billed_town(), "thandi", it => it.lines.remove(("1", "first"))) == rule
}

test "a statement only changes by being paid or voided, once" {
  rule = "a statement only changes by being paid or voided, once"
  var state = billed_town()
  expect broken_rule(state, "clerk", it => pay(edit it, "clerk")) == ""
  expect broken_rule(state, "control", it => void(edit it, "control")) == ""
  expect broken_rule(state, "control", it => it.statements.remove("1")) == rule
  expect broken_rule(state, "control", it => issue(edit it, Statement {
    ..first_statement,
    number: 2,
  })) == rule

  expect broken_rule(owing_town(), "clerk", it => {
    issue(edit it)
    pay(edit it, "clerk")
  }) == rule

  pay(edit state, "clerk")
  expect broken_rule(state, "control", it => void(edit it, "control")) == rule
  expect broken_rule(state, "control", it => issue(edit it)) == rule
}

test "a statement's lines never change" {
  rule = "a statement's lines never change"
  var state = billed_town()
  add_credit(edit state, "second")
  expect broken_rule(state, "control", it => it.lines.remove(("1", "first"))) == rule
  expect broken_rule(state, "control", it => put_line(edit it, ("1", "second"))) == rule
  dearer = Amount { ..earned, cents: 25_651 }
  expect broken_rule(state, "control", it => put_line(edit it, ("1", "first"), dearer)) == rule
  expect broken_rule(state, "control", it => misprint_rate(edit it, each(none, 9000))) == rule
}

fn misprint_rate(edit state: State, rate: Rate?) {
  expect state.lines.update(("1", "first"), line => line.rate = rate)
}

test "a contractor's statements are numbered from 1" {
  rule = "a contractor's statements are numbered from 1"
  misnumbered = Statement { ..first_statement, number: each(0, 2) }
  expect broken_rule(owing_town(), "control", it => issue(edit it, misnumbered)) == rule
  expect broken_rule(owing_town(), "control", it => {
    issue(edit it)
    it.statements.put("2", first_statement)
  }) == rule
}

test "a statement is signed in person, and not paid by its issuer" {
  rule = "a statement is signed in person, and not paid by its issuer"
  expect broken_rule(owing_town(), "clerk", it => issue(edit it)) == rule
  expect broken_rule(billed_town(), "control", it => pay(edit it, each("control", "clerk"))) == rule
  expect broken_rule(billed_town(), "control", it => void(edit it, "clerk")) == rule
}

test "nobody issues, pays or voids for their own driving" {
  rule = "nobody issues, pays or voids for their own driving"
  expect broken_rule(owing_town("control"), "control", it => issue(edit it)) == rule
  expect broken_rule(billed_town("clerk"), "clerk", it => pay(edit it, "clerk")) == rule
  expect broken_rule(billed_town("clerk"), "clerk", it => void(edit it, "clerk")) == rule
}

test "a stop is unbilled while what it has earned differs from what's billed" {
  rule = "a stop is unbilled while what it has earned differs from what's billed"
  var state = hired_town()
  add_hired_round(edit state, "first", amanzi)
  expect broken_rule(state, "thandi", it => {
    add_credit(edit it, "first")
    pour(edit it, 3000)
    it.unbilled.remove(("amanzi", today, "first"))
  }) == rule

  key = ("amanzi", today, "first")
  expect broken_rule(owing_town(), "control", it => it.unbilled.remove(key)) == rule
  expect broken_rule(billed_town(), "control", it => it.unbilled.put(key, Unbilled {})) == rule
  expect broken_rule(
    owing_town(),
    "control",
    it => it.unbilled.put(("bulk", today, "first"), Unbilled {}),
  ) == rule
  expect broken_rule(billed_town(), "control", it => {
    void(edit it, "control")
    it.unbilled.remove(key)
  }) == rule
}

test "a statement bills its contractor's credit up to its day" {
  rule = "a statement bills its contractor's credit up to its day"
  wrong = each(
    Statement { ..first_statement, contractor: "bulk" },
    Statement { ..first_statement, through: calendar.day_of(noon - 24h) },
    Statement { ..first_statement, total: Amount { ..earned, liters: 2999 } },
    Statement { ..first_statement, total: Amount { ..earned, cents: 25_651 } },
    Statement { ..first_statement, line_count: 2 },
  )
  expect broken_rule(owing_town(), "control", it => issue(edit it, wrong)) == rule

  expect broken_rule(owing_town(), "control", it => {
    issue(edit it)
    misprint_rate(edit it, each(none, 9000))
  }) == rule

  // A total that isn't its lines', a stop that's left out, and one that's billed twice.
  var state = owing_town()
  expect broken_rule(state, "control", it => {
    issue(edit it, Statement { ..first_statement, total: Amount { liters: 1, cents: 1 } })
    put_line(edit it, ("1", "first"))
  }) == rule

  add_credit(edit state, "second")
  expect broken_rule(state, "control", it => issue(edit it)) == rule
  expect broken_rule(billed_town(), "control", it => issue_second(edit it, "first")) == rule
}

fn issue_second(edit state: State, stop: Str) {
  state.statements.put("2", Statement { ..first_statement, number: 2 })
  put_line(edit state, ("2", stop))
}

test "a line is void when its statement is" {
  rule = "a line is void when its statement is"
  var state = billed_town()
  expect broken_rule(state, "control", it => put_line(edit it, ("1", "first"), is_void: true))
    == rule
  expect broken_rule(state, "control", it => {
    void(edit it, "control")
    put_line(edit it, ("1", "first"))
  }) == rule
}

test "only the latest statement is voided" {
  rule = "only the latest statement is voided"
  var state = billed_town()
  add_credit(edit state, "second")
  expect broken_rule(state, "control", it => issue_second(edit it, "second")) == ""
  issue_second(edit state, "second")
  expect broken_rule(state, "control", it => void(edit it, "control")) == rule
}

// ## Backdating

// Sets Amanzi's rate to 9,000, and backdates it to today.
fn backdate(edit state: State) {
  expect state.contractors.update("amanzi", it => it.rate = 9000)
  billing.backdate(edit state, "amanzi", 9000, today)
}

test "the control room backdates a contractor's own rate" {
  rule = "the control room backdates a contractor's own rate"
  var state = owing_town()
  expect broken_rule(state, "control", backdate) == ""
  expect broken_rule(state, "sipho", it => it.backdated.put("first", 8550)) == rule

  // Another contractor's rate, a stop with no contractor, and going back to the plan's rate.
  expect broken_rule(state, "control", it => {
    expect it.contractors.update("bulk", bulk => bulk.rate = 9000)
    it.backdated.put("first", 9000)
  }) == rule

  expect broken_rule(busy_town(), "control", it => it.backdated.put("first", 8550)) == rule
  backdate(edit state)
  expect broken_rule(state, "control", it => it.backdated.remove("first")) == rule
}

test "nobody changes the rate of a contractor that they've driven for" {
  rule = "nobody changes the rate of a contractor that they've driven for"
  var state = owing_town("clerk")
  expect broken_rule(state, "control", backdate) == ""
  for (id, name, rate, broken) in [
    ("amanzi", "Amanzi", 8549, rule),
    ("amanzi", "Renamed", 8550, ""),
    ("bulk", "Bulk", 9000, ""),
  ] {
    contractor = Contractor { name, rate }
    expect broken_rule(state, "clerk", it => it.contractors.put(id, contractor)) == broken
  }

  // Not even for someone else's stop, at the rate that the contractor has.
  add_credit(edit state, "second")
  expect broken_rule(state, "clerk", it => it.backdated.put("second", 8550)) == rule
}

test "backdating changes no liters" {
  var state = hired_town()
  add_hired_round(edit state, "first", amanzi)
  expect broken_rule(state, "control", backdate) == ""
  expect broken_rule(state, "control", it => {
    backdate(edit it)
    match each(0..3) {
      0 => expect it.stops.update("first", stop => stop.call_off())
      1 => use_less(edit it)
      else => it.rounds.insert("second", it.rounds.get("first") else panic("it was added"))
    }
  }) == "backdating changes no liters"
}

test "a billed stop's new worth has to be marked as unbilled, and billed in full" {
  var state = billed_town()
  expect broken_rule(state, "control", backdate) == ""
  expect broken_rule(state, "control", it => {
    backdate(edit it)
    it.unbilled.remove(("amanzi", today, "first"))
  }) == "a stop is unbilled while what it has earned differs from what's billed"

  backdate(edit state)
  expect broken_rule(state, "control", it => issue_difference(edit it, 1350)) == ""
  expect broken_rule(state, "control", it => issue_difference(edit it, each(1349, 1351)))
    == "a statement bills its contractor's credit up to its day"
}

fn issue_difference(edit state: State, cents: Int) {
  total = Amount { liters: 0, cents }
  state.statements.put("2", Statement { ..first_statement, number: 2, total })
  put_line(edit state, ("2", "first"), total)
}

// ## Names

test "a new name or reference can be read" {
  (name, rule) = each(("ab cd", ""), ("ab\u{200b}cd", "a new name or reference can be read"))
  table_number = each(0..6)
  expect broken_rule(billed_town(), "clerk", it => match table_number {
    0 => it.neighborhoods.put("vlei", Neighborhood { name })
    1 => it.filling_points.put("dam", FillingPoint { name, neighborhoods: Set(), is_open: true })
    2 => change_tank(edit it, tank => tank.name = name)
    3 => expect it.trucks.update("truck", truck => truck.name = name)
    4 => it.contractors.put("bulk", Contractor { name, rate: 8550 })
    else => expect it.statements.update("1", paid => paid.status = :paid(by("clerk"), name))
  }) == rule
}
