// Runs drawn weeks on the server and on plain books, written from README.md and NOTES.md, and
// compares the two after every action. The books take only ids from the server.
import json
import time { Date }
import server/scenarios { kill, move_clock, Reply, start }
import ./money
import ./scene {
  add_contractor, add_to_control, assign, expect_refusal, in_town, Person, says, Town,
}

type Pick = Int where 0 <= it <= 5
type Which = Int where 0 <= it <= 1
type Who = Int where 0 <= it <= 2
type DaysAgo = Int where -1 <= it <= 2
type Figure = Int where 0 <= it <= 3
type Price = Int where 0 <= it <= 4

// Few figures, so that the two sides often agree, and a ruling often lands on what was billed.
const figures = [0, 10, 3333, 5000]

// Few prices too, so that a stop often goes back to the rate that it was billed at, or near it.
const prices = [1, 7000, 8550, 8551, 1_000_000]

type Action =
  | drive(Which, said: Figure?, seen: Figure?)
  | deliver(Pick, Figure)
  | confirm(Pick, Figure)
  | settle(Pick, Figure)
  | set_rate(Who, Which, money.Rate)
  | backdate(Who, Which, Price, DaysAgo)
  | move_truck(Which, Which?)
  | issue(Who, Which, DaysAgo)
  | pay(Who, Pick)
  | void(Who, Pick)
  | next_day
  | crash

type Actions = List<Action> where it.size <= 24

data Trip {
  id: Text,
  driver: Int,
  day: Int,
  contractor: Int?,
  rate: Int,
  said: Int? = none,
  said_on: Int? = none,
  seen: Int? = none,
  ruled: Int? = none,
}

fn Trip.credit(self) -> Int { @ruled else min(@seen else 0, @said else 5000) }

fn Trip.worth(self) -> Int {
  thousandths = @credit() * @rate
  thousandths / 1000 + if thousandths % 1000 >= 500 { 1 } else { 0 }
}

data Entry { trip: Int, liters: Int, rate: Int, cents: Int }

data Paper {
  id: Text,
  contractor: Int,
  number: Int,
  issuer: Int,
  entries: List<Entry>,
  status: Text = "issued",
}

// Everyone in `staff` is in the control room, and the first two also drive the two trucks.
data Books {
  town: Town,
  staff: List<Person>,
  trucks: List<Text>,
  contractors: List<Text>,
  rates: List<Int> = [8550, 7000],
  hired_from: List<Int?> = [some(0), some(0)],
  today: Int = 0,
  trips: List<Trip> = [],
  papers: List<Paper> = [],
}

fn Books.new(town: Town) -> Books {
  zodwa = town.hire("zodwa")
  trucks: List<Text> = [town.truck, zodwa.get("/me/truck").text_at("id")]
  a = add_contractor(town.control, "A", 8550)
  for truck in trucks { assign(town.control, truck, a) }
  for driver in [town.sipho, zodwa] { add_to_control(town.control, driver) }
  expect town.control.patch("/tanks/{town.tank}", `{"capacity":1000000}`).status() == 200
  Books {
    town,
    staff: [town.sipho, zodwa, town.control],
    trucks,
    contractors: [a, add_contractor(town.control, "B", 7000)],
  }
}

fn date(day: Int) -> Text { "{calendar_start.plus_days(day) else panic("it's in 2027")}" }

const calendar_start = Date.of(2027, 3, 1) else panic("that's a date")

// ## Stops

fn Books.drive(edit self, driver: Int, said: Figure?, seen: Figure?) {
  round = @town.ask(@staff[driver], 5000)

  // A skip keeps a driver from the only tank for four hours, and the clock moves a day at a time.
  if @trips.any(trip => trip.driver == driver and trip.said == 0 and trip.said_on == @today) {
    return expect_refusal(round, 409, "no_work")
  }

  contractor = @hired_from[driver]
  rate = @rates[contractor else 0]
  @trips.push(Trip { id: round.text_at("stops.0.id"), driver, day: @today, contractor, rate })

  // This frees the driver, and the stop can still be answered.
  expect @town.control.post("/rounds/{round.text_at("id")}/call-off", "").status() == 200
  if said is some(figure) { @answer(0, "delivery", figure) }
  if seen is some(figure) { @answer(0, "confirmation", figure) }
}

// Which answers are taken is plain_ledger.tests' business.
fn Books.answer(edit self, pick: Pick, kind: Str, figure: Figure) {
  edit trip = @trips[@trips.size - 1 - pick % @trips.size]
  person = match kind {
    "delivery" => @staff[trip.driver]
    "confirmation" => @town.thandi
    else => @staff[2]
  }

  liters = figures[figure]
  status = says(person, trip.id, kind, liters).status()
  expect status is 200 | 400 | 409
  if status != 200 { return }

  match kind {
    "delivery" => {
      trip.said = liters
      trip.said_on = @today
    }
    "confirmation" => trip.seen = liters
    else => trip.ruled = liters
  }
}

fn Books.drove_for(self, who: Int, contractor: Int) -> Bool {
  @trips.any(trip => trip.driver == who and trip.contractor == contractor)
}

fn Books.set_rate(edit self, who: Int, contractor: Int, rate: Int) {
  body = json.object().put("rate", rate).finish()
  reply = @staff[who].patch("/contractors/{@contractors[contractor]}", body)
  if @drove_for(who, contractor) { return expect_refusal(reply, 403, "wrong_person") }

  expect reply.status() == 200
  @rates[contractor] = rate
}

fn Books.backdate(edit self, who: Int, contractor: Int, rate: Int, days_ago: Int) {
  body = json.object().put("rate", rate).put("since", date(@today - days_ago)).finish()
  reply = @staff[who].patch("/contractors/{@contractors[contractor]}", body)
  if days_ago < 0 { return expect_refusal(reply, 400, "bad_days") }
  if @drove_for(who, contractor) { return expect_refusal(reply, 403, "wrong_person") }

  expect reply.status() == 200 and reply.int_at("rate") == rate
  @rates[contractor] = rate
  since = @today - days_ago
  for edit trip in @trips {
    if trip.contractor == contractor and trip.day >= since { trip.rate = rate }
  }
}

// ## Statements

fn Books.due(self, contractor: Int, through: Int) -> List<Entry> {
  standing = @papers.filter(paper => paper.status != "void").flat_map(paper => paper.entries)
  var entries = List<Entry>()
  for number, trip in @trips {
    if trip.contractor != contractor or trip.day > through { continue }
    billed = standing.filter(entry => entry.trip == number)
    liters = trip.credit() - billed.sum(entry => entry.liters)
    cents = trip.worth() - billed.sum(entry => entry.cents)
    if liters != 0 or cents != 0 {
      entries.push(Entry { trip: number, liters, rate: trip.rate, cents })
    }
  }

  entries
}

fn Books.drove(self, who: Int, entries: [Entry]) -> Bool {
  entries.any(entry => @trips[entry.trip].driver == who)
}

fn Books.issue(edit self, who: Int, contractor: Int, days_ago: Int) {
  body = json.object().put("through", date(@today - days_ago)).finish()
  reply = @staff[who].post("/contractors/{@contractors[contractor]}/statements", body)
  entries = @due(contractor, @today - days_ago)
  if days_ago < 0 { return expect_refusal(reply, 400, "bad_days") }
  if entries.is_empty() { return expect_refusal(reply, 409, "nothing_to_bill") }
  if @drove(who, entries) { return expect_refusal(reply, 403, "wrong_person") }

  number = @papers.count(paper => paper.contractor == contractor) + 1
  @papers.push(Paper { id: scene.created(reply), contractor, number, issuer: who, entries })
}

fn Books.pay(edit self, who: Int, place: Int) {
  paper = @papers[place]
  reply = @staff[who].post("/statements/{paper.id}/payment", `{"reference":"EFT"}`)
  if paper.status != "issued" { return expect_refusal(reply, 409, "not_issued") }
  if paper.issuer == who or @drove(who, paper.entries) {
    return expect_refusal(reply, 403, "wrong_person")
  }

  expect reply.status() == 200
  @papers[place].status = "paid"
}

fn Books.void(edit self, who: Int, place: Int) {
  paper = @papers[place]
  reply = @staff[who].post("/statements/{paper.id}/void", "")
  if paper.status != "issued" { return expect_refusal(reply, 409, "not_issued") }
  if @papers[place + 1..].any(it => it.contractor == paper.contractor and it.status != "void") {
    return expect_refusal(reply, 409, "not_latest")
  }

  if @drove(who, paper.entries) { return expect_refusal(reply, 403, "wrong_person") }

  expect reply.status() == 200
  @papers[place].status = "void"
}

// ## Running a week

fn Books.recent_paper(self, pick: Pick) -> Int { @papers.size - 1 - pick % @papers.size }

fn Books.act(edit self, action: Action) {
  match action {
    :drive(driver, said, seen) => @drive(driver, said, seen)
    :deliver(pick, figure) => @answer(pick, "delivery", figure)
    :confirm(pick, figure) => @answer(pick, "confirmation", figure)
    :settle(pick, figure) => @answer(pick, "ruling", figure)
    :set_rate(who, contractor, rate) => @set_rate(who, contractor, rate)
    :backdate(who, contractor, price, days_ago) =>
      @backdate(who, contractor, prices[price], days_ago)
    :move_truck(truck, contractor) => {
      assign(@town.control, @trucks[truck], contractor.map(it => @contractors[it]))
      @hired_from[truck] = contractor.map(it => Int(it))
    }
    :issue(who, contractor, days_ago) => @issue(who, contractor, days_ago)
    :pay(who, pick) => @pay(who, @recent_paper(pick))
    :void(who, pick) => @void(who, @recent_paper(pick))
    :next_day => {
      move_clock(24h)
      @today += 1
    }
    :crash => {
      kill()
      start([])
    }
  }
}

fn expect_totals(reply: Reply, prefix: Str, entries: [Entry]) {
  expect ["liters", "cents", "line_count"].map(field => reply.int_at(prefix + field))
    == [entries.sum(entry => entry.liters), entries.sum(entry => entry.cents), entries.size]
}

fn Books.compare(self, contractor: Int) {
  expect @town.control.get("/contractors").int_at("items.{contractor}.rate") == @rates[contractor]
  path = "/contractors/{@contractors[contractor]}"
  for day in [@today - 1, @today] {
    unbilled = @town.control.get("{path}/unbilled?through={date(day)}")
    expect_totals(unbilled, "", @due(contractor, day))
    open = @trips.filter(it => it.contractor == contractor and it.day <= day and it.ruled is none)
    expect unbilled.int_at("held")
      == open.sum(trip => (trip.said else trip.credit()) - trip.credit())
  }

  shown = @town.control.get("{path}/statements")
  papers = @papers.filter(paper => paper.contractor == contractor).reversed()
  expect shown.int_at("items.size") == papers.size
  for i, paper in papers {
    expect shown.int_at("items.{i}.number") == paper.number
    expect shown.text_at("items.{i}.status") == paper.status
    expect_totals(shown, "items.{i}.", paper.entries)
  }
}

fn Books.compare_lines(self, paper: Paper) {
  shown = @town.control.get("/statements/{paper.id}/lines")
  expect shown.int_at("items.size") == paper.entries.size
  for i, entry in paper.entries {
    trip = @trips[entry.trip]
    expect ["stop", "day", "truck", "driver"].map(field => shown.text_at("items.{i}.{field}"))
      == [trip.id, date(trip.day), @trucks[trip.driver], @staff[trip.driver].id]
    expect ["liters", "rate", "cents"].map(field => shown.int_at("items.{i}.{field}"))
      == [entry.liters, entry.rate, entry.cents]
  }
}

// It starts with a statement for a stop whose credit can still fall, and one whose credit can rise.
fn run_week(actions: [Action]) {
  in_town(town => {
    var books = Books(town)
    books.drive(0, none, 3)
    books.drive(0, 3, 1)
    books.issue(2, 0, 0)
    for action in actions {
      books.act(action)
      for contractor in 0..2 { books.compare(contractor) }
    }

    for paper in books.papers { books.compare_lines(paper) }
  })
}

test "the server agrees with plain books" (actions: Actions) with scenarios {
  set_time_limit(5m)
  run_week(actions)
}

// Few drawn weeks get this far.
test "the server agrees with the books as credit falls, comes back, and is voided" with scenarios {
  run_week([
    :deliver(1, 1),
    :issue(1, 0, 0),
    :settle(1, 3),
    :void(0, 0),
    :void(1, 0),
    :issue(2, 0, 0),
    :next_day,
    :set_rate(2, 0, 1),
    :drive(1, 1, 1),
    :settle(1, 2),
    :issue(1, 0, 0),
    :issue(1, 0, 1),
    :issue(0, 0, 0),
    :move_truck(1, 1),
    :drive(1, 2, 3),
    :issue(2, 1, 0),
    :crash,
    :void(2, 1),
    :pay(2, 2),
    :void(2, 4),
    :issue(2, 0, 0),
  ])
}

test "the server agrees with the books as a billed stop that its driver never reported is ruled on"
    with scenarios {
  run_week([:settle(1, 1), :deliver(1, 3), :issue(2, 0, 0), :void(2, 0), :issue(2, 0, 0)])
}

test "a skipped stop bills nothing, and its driver is billed for again the next day"
    with scenarios {
  run_week([:drive(0, 0, none), :drive(0, none, none), :next_day, :drive(0, 3, 3), :issue(2, 0, 0)])
}

test "the server agrees with the books as rates are backdated among answers and voids"
    with scenarios {
  run_week([
    :next_day,
    :drive(1, 2, 2),
    :move_truck(1, 1),
    :drive(1, 3, 3),
    :backdate(2, 0, 4, 0),
    :issue(2, 0, 0),
    :backdate(2, 0, 3, 1),
    :issue(2, 0, 1),
    :deliver(3, 2),
    :backdate(2, 0, 0, -1),
    :backdate(2, 1, 0, 2),
    :issue(2, 0, 0),
    :backdate(2, 0, 1, 2),
    :crash,
    :void(2, 0),
    :void(2, 1),
    :settle(2, 2),
    :backdate(2, 0, 2, 1),
    :drive(0, 3, 3),
    :issue(1, 0, 0),
    :issue(2, 0, 0),
    :issue(2, 1, 0),
  ])
}

test "the server agrees with the books on what a driver may do about their own pay" with scenarios {
  run_week([
    :set_rate(1, 0, 9000),
    :backdate(1, 0, 1, 0),
    :drive(1, 0, none),
    :set_rate(1, 0, 8550),
    :backdate(1, 0, 4, 0),
    :issue(2, 0, 0),
    :void(0, 1),
    :void(0, 0),
    :void(1, 0),
    :move_truck(0, 1),
    :set_rate(0, 1, 1),
    :drive(0, 3, 3),
    :crash,
    :backdate(0, 0, 4, 0),
    :backdate(0, 1, 4, 0),
    :backdate(1, 1, 2, 0),
  ])
}
