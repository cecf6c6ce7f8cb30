import ./plain_tank { PlainTank }

const start = Moment.from_seconds(1_800_000_000)

fn gauge_at(level: Liters) -> Gauge { Gauge(Estimate(9000, level, 1000, start)) }

// A truck that was sent, came and was heard of, all at this moment.
fn Gauge.pour_at(edit self, stop: Str, liters: Liters, now: Moment) {
  @pour(stop, liters, Window { first: now, last: now }, now)
}

test "a load that never came leaves no trace, even after a later report" {
  var honest = gauge_at(2000), cheated = gauge_at(2000)
  cheated.pour_at("a", 3000, start + 1h)
  honest.report(1000, start + 24h)
  cheated.report(1000, start + 24h)
  expect cheated.estimate.daily_use == 2000

  cheated.correct_pour("a", 0)
  expect cheated.estimate == honest.estimate and honest.estimate.daily_use == 1000
}

test "water that a report has seen isn't added again" {
  var gauge = gauge_at(0)
  gauge.pour_at("a", 3000, start)
  gauge.report(2500, start + 12h)
  gauge.correct_pour("a", 2900)
  gauge.pour("b", 500, Window { first: start, last: start + 6h }, start + 12h)
  expect gauge.estimate.level_at(start + 12h) == 2500
}

const half_day = Window { first: start, last: start + 12h }

test "a report made before anyone spoke of the truck has its water only if it shows it" {
  var before_truck = gauge_at(1000), after_truck = gauge_at(1000)
  before_truck.report(1200, start + 1h)
  after_truck.report(3900, start + 1h)
  before_truck.pour("a", 3000, half_day, start + 2h)
  after_truck.pour("a", 3000, half_day, start + 2h)
  expect before_truck.estimate.level_at(start + 2h) == 4159

  // The 100 liters used raised the daily use to 1,056.
  expect after_truck.estimate.level_at(start + 2h) == 3856
}

test "a report from before the truck was sent can't have its water" {
  var gauge = gauge_at(0)
  gauge.report(3000, start)
  gauge.pour("a", 3000, Window { ..half_day, first: start + 1s }, start + 1s)
  expect gauge.estimate.level == 6000
}

test "a delivery still counts after the clock is set back" {
  var gauge = gauge_at(0)
  gauge.report(0, start + 24h * 365)
  gauge.pour("a", 3000, half_day, start + 1h)
  expect gauge.estimate.level_at(start + 25h) == 2000
}

type Steps = List<(Bool, Liters)> where it.size <= 60

test "forgetting old events doesn't change the estimate" (steps: Steps) {
  var plain = Estimate(1_000_000, 0, 1000, start), gauge = Gauge(plain), now = start
  for _ in 0..3 {
    for (is_report, liters) in steps {
      now += 5h
      if is_report {
        gauge.report(liters, now)
        plain.report(plain.without_dregs(liters), now)
      } else {
        gauge.pour_at("{now}", liters, now)
        plain.pour(liters, now)
      }

      expect gauge.estimate == plain and gauge.events.size <= 34  // A week has that many.
    }
  }
}

test "a delivery from before all that's remembered changes nothing" {
  var gauge = gauge_at(0)
  for day in 1..=30 { gauge.report(4000 - day * 40, start + 24h * day) }

  before = copy gauge
  gauge.pour("a", 500, Window { first: start, last: start + 1m }, start + 24h * 30)
  expect gauge == Gauge { ..before, has_answer_since_report: true } and gauge.events.size == 24
}

test "a flood of reports doesn't fill a gauge" {
  var gauge = gauge_at(0)
  gauge.pour("a", 3000, half_day, start)
  for number in 1..=300 { gauge.report(3000 - number, start + 11m * number) }

  gauge.correct_pour("a", 0)
  expect gauge.events.size == 200 and gauge.estimate.level == 2700
}

test "a gauge still forgets after the clock is set back" {
  var gauge = gauge_at(0)
  gauge.report(0, start + 24h * 365)
  for day in 1..=30 { gauge.pour_at("{day}", 1000, start + 24h * day) }

  expect gauge.events.size == 24
}

test "water that a report has shown isn't added again when a wrong figure is corrected" {
  var gauge = gauge_at(0)
  gauge.report(2000, start + 1h)
  gauge.pour("a", each(0, 5000), half_day, start + 1h)
  gauge.correct_pour("a", 2000)
  expect gauge.estimate.level == 2000
}

test "water that no report has shown isn't lost when a small figure is corrected" {
  var gauge = gauge_at(0)
  gauge.report(240, start + 1h)
  gauge.pour("a", 400, half_day, start + 1h)
  gauge.correct_pour("a", 3000)
  expect gauge.estimate.level == 3240
}

test "a load that never came doesn't make another count twice" {
  var gauge = gauge_at(0)
  gauge.pour("never came", 3000, half_day, start)
  gauge.report(3000, start)
  gauge.pour("came", 3000, half_day, start)
  gauge.correct_pour("never came", 0)
  expect gauge.estimate.level == 3000
}

test "a report can show several deliveries, to the liter" {
  var gauge = Gauge(Estimate(9000, 1000, 2400, start))
  gauge.report(904, start + 1h)
  for stop in ["a", "b", "c", "d"] { gauge.pour(stop, 1, half_day, start + 1h) }

  expect gauge.estimate.level == 904 and gauge.estimate.daily_use == 2400
}

// ## Deliveries that are heard of late, or corrected, among reports

type Pick = Int where 0 <= it <= 3
type Hours = Int where 0 <= it <= 14
type Figure = Int where 0 <= it <= 6000

type Talk =
  | send_truck
  | answer(Pick, Figure)
  | report(Figure)
  | set_daily_use(Figure)
  | set_capacity(Figure)

// Each is at most one event, so a delivery among them can be corrected until the last.
type Talks = List<(Hours, Talk)> where it.size <= 24

data Trip { id: Text, window: Window, is_heard: Bool = false }

fn trip_from(number: Int, now: Moment) -> Trip {
  Trip { id: "{now} {number}", window: Window { first: now, last: now + 12h } }
}

fn Trip.tell(edit self, edit gauge: Gauge, liters: Liters, now: Moment) {
  if @is_heard { gauge.correct_pour(@id, liters) } else { gauge.pour(@id, liters, @window, now) }
  @is_heard = true
}

// A gauge, and a plain model that's told the same things.
data Twins { gauge: Gauge, plain: PlainTank, trips: List<Trip> = [] }

fn Twins.new() -> Twins {
  Twins { gauge: gauge_at(2000), plain: PlainTank(9000, 2000, 1000, start) }
}

fn Twins.answer(edit self, place: Int, liters: Liters, now: Moment) {
  edit trip = @trips[place]
  trip.tell(edit @gauge, liters, now)
  @plain.hear(:delivery(trip.id, trip.window.first, liters), now)
}

fn Twins.hear(edit self, talk: Talk, now: Moment) {
  match talk {
    :send_truck => @trips.push(trip_from(@trips.size, now))
    :answer(pick, liters) => @answer(@trips.size - 1 - pick % @trips.size, liters, now)
    :report(level) => {
      @gauge.report(level, now)
      @plain.hear(:level(level), now)
    }
    :set_daily_use(figure) => {
      @gauge.set_daily_use(figure + 1, now)
      @plain.hear(:daily_use(figure + 1), now)
    }
    :set_capacity(figure) => {
      @gauge.set_capacity(figure + 6000, now)
      @plain.hear(:capacity(figure + 6000), now)
    }
  }
}

fn Twins.compare(self, now: Moment) {
  (got, wanted) = (@gauge.estimate, @plain.latest())
  expect got.level_at(now) == wanted.level_at(now) and got.dry_at() == wanted.dry_at()
  expect got.daily_use == wanted.daily_use and got.capacity == wanted.capacity
  expect got.queued_at() == wanted.queued_at()
}

test "a gauge agrees with a plain model, whatever it's told and in whatever order" (talks: Talks) {
  var twins = Twins(), now = start

  // The later spells can push the earlier ones' events out of the gauge.
  for _ in 0..3 {
    now += 1h
    twins.trips = [trip_from(0, now), trip_from(1, now)]
    for (hours, talk) in talks {
      now += hours * 1h
      twins.hear(talk, now)
      twins.compare(now)
    }
  }
}

type Minutes = Int where 0 <= it <= 210
type Routine = List<(Minutes, Talk)> where 1 <= it.size <= 12

// Each week has 48 trucks, the first of which was sent exactly a week before the last answers.
test "however busy a tank is, a week's answers count as if nothing were forgotten" (
  routine: Routine,
  last_figure: Figure,
) {
  var twins = Twins()
  for week in 0..2 {
    var now = start + 168h * week
    twins.trips = []
    for step in 0..48 {
      (minutes, talk) = routine[step % routine.size]
      twins.hear(:send_truck, now)
      now += minutes * 1m
      twins.hear(talk, now)
    }

    now = start + 168h * (week + 1)
    for place in reverse 0..48 {
      twins.answer(place, last_figure, now)
      twins.compare(now)
    }
  }
}

// What the driver said at once, if anything, then what the steward says, and how soon she gets to
// it.
data Story { said: Figure?, seen: Figure, turn: Int }
type Stories = List<Story> where 1 <= it.size <= 12

// This doesn't look at any rule. The tank never fills or runs dry, and nobody reports its level.
test "a tank holds the liters that were confirmed, however many trucks came" (stories: Stories) {
  var gauge = Gauge(Estimate(1_000_000, 100_000, 2400, start))
  var trips = List<(Trip, Story)>()
  for hour in 0..100 {
    (story, now) = (stories[hour % stories.size], start + hour * 1h)
    var trip = trip_from(hour, now)
    if story.said is some(liters) { trip.tell(edit gauge, liters, now) }
    trips.push((trip, story))
  }

  trips.sort_by(((_, story)) => story.turn)
  for edit (trip, story) in trips { trip.tell(edit gauge, story.seen, start + 168h) }

  confirmed = trips.sum(((_, story)) => story.seen)
  expect gauge.estimate.level_at(start + 168h) == 100_000 + confirmed - 7 * 2400
}

type Happening = send_truck | arrive(Pick) | answer(Pick, Figure) | report | pass(Hours)
type Happenings = List<Happening> where it.size <= 22

// This doesn't look at the rule for dating a delivery. It fills a real tank that uses 100 liters an
// hour, whose steward reads it truly. Every truck brings the same load or never comes, since a
// report can't tell loads of different sizes apart. The first figures are anything at all.
test "once every figure is right, no water has been counted twice or lost" (
  load: Figure,
  happenings: Happenings,
) {
  var gauge = Gauge(Estimate(1_000_000, 100_000, 2400, start)), level = 100_000, now = start
  var trips: List<Trip> = [trip_from(0, now), trip_from(1, now)], arrived = Set<Text>()
  for happening in happenings {
    match happening {
      :send_truck => trips.push(trip_from(trips.size, now))
      :arrive(pick) => {
        trip = trips[pick % trips.size]
        if not trip.is_heard and now <= trip.window.last and not arrived.has(trip.id) {
          arrived.add(trip.id)
          level += load
        }
      }
      :answer(pick, liters) => trips[pick % trips.size].tell(edit gauge, liters, now)
      :report => gauge.report(level, now)
      :pass(hours) => {
        now += hours * 1h
        level -= hours * 100
      }
    }
  }

  for edit trip in trips {
    trip.tell(edit gauge, if arrived.has(trip.id) { load } else { 0 }, now)
  }

  expect gauge.estimate.level_at(now) == level and gauge.estimate.daily_use == 2400
}

// ## What would leave a dry tank waiting

type Readings = List<(Hours, Liters)> where it.size <= 30

test "a tank with nothing above its tap stays dry, and keeps its daily use" (
  capacity: Capacity,
  daily_use: LitersPerDay,
  readings: Readings,
) {
  var gauge = Gauge(Estimate(capacity, 0, daily_use, start)), now = start
  tap = capacity / 50
  for (hours, below_tap) in readings {
    now += hours * 1h
    gauge.report(max(tap - below_tap, 0), now)
    expect gauge.estimate.daily_use == daily_use and gauge.estimate.dry_at() == start
  }

  gauge.report(tap + 1, now)
  expect gauge.estimate.level == tap + 1
}

test "a report replaces the last for exactly ten minutes" {
  for (pause, daily_use) in [(10m, 2536), (10m + 1ms, 5000)] {
    var gauge = Gauge(Estimate(5000, 5000, 2500, start))
    gauge.report(410, start + 8h)
    gauge.report(4100, start + 8h + pause)
    expect gauge.estimate.level == 4100 and gauge.estimate.daily_use == daily_use
  }
}

type Pause = Int where 0 <= it <= 600
type Typos = List<(Figure, Pause)> where it.size <= 3

test "a replaced report leaves no trace, whatever comes before or after" (
  talks: List<(Hours, Typos, Talk)>,
) {
  var careful = Twins(), careless = Twins(), now = start
  for talk in [Talk.send_truck, :send_truck] {
    careful.hear(talk, now)
    careless.hear(talk, now)
  }

  for (hours, typos, talk) in talks {
    now += (hours + 1) * 1h
    if talk is :report(_) {
      for (level, seconds) in typos {
        careless.hear(:report(level), now)
        now += seconds * 1s
      }
    }

    careful.hear(talk, now)
    careless.hear(talk, now)
    expect careless.gauge == careful.gauge
  }
}

test "two reports both count if a stop was answered or a setting changed between them" {
  var gauge = gauge_at(5000)
  gauge.pour("answered", 0, half_day, start)
  now = start + 24h * each(1, 8)  // After eight days, the gauge has forgotten both old stops.
  for minute in 1..=30 { gauge.set_capacity(8000 + minute, start + minute * 1m) }

  gauge.report(410, now)
  match each(0..4) {
    0 => gauge.correct_pour("answered", 0)
    1 => gauge.pour("lapsed", 0, Window { first: start, last: start + 1s }, now)
    2 => gauge.pour("skipped", 0, Window { first: now, last: now + 12h }, now)
    else => gauge.set_capacity(9000, now)
  }

  learned = gauge.estimate.daily_use
  gauge.report(4100, now + 1m)
  expect learned != 1000 and gauge.estimate.daily_use == learned
}

// There's time for the gauge to forget the setting before the report comes.
test "a new daily use outlasts the next report, however late, and whatever else is heard" (
  before: Talks,
  setting: Figure,
  between: Talks,
  typo: Figure?,
  level: Figure,
) {
  var twins = Twins(), now = start
  twins.hear(:send_truck, now)
  for (hours, talk) in before {
    now += hours * 1h
    twins.hear(talk, now)
  }

  twins.hear(:set_daily_use(setting), now)
  for _ in 0..3 {
    for (hours, talk) in between {
      now += hours * 4h
      if talk is not :report(_) | :set_daily_use(_) { twins.hear(talk, now) }
    }
  }

  if typo is some(wrong) { twins.hear(:report(wrong), now) }
  twins.hear(:report(level), now + 1m)
  expect twins.gauge.estimate.daily_use == setting + 1
}
