const start = Moment.from_seconds(1_800_000_000)

fn gauge_at(level: Liters) -> Gauge { Gauge(Estimate(9000, level, 1000, start)) }

test "a load that never came leaves no trace, even after a later report" {
  var honest = gauge_at(2000), cheated = gauge_at(2000)
  cheated.record(:pour("a", 3000), start + 1h)
  honest.record(:report(1000), start + 24h)
  cheated.record(:report(1000), start + 24h)
  expect cheated.estimate.daily_use == 2000

  cheated.correct_pour("a", 0)
  expect cheated.estimate == honest.estimate and honest.estimate.daily_use == 1000
}

test "water that a report has seen isn't added again" {
  var gauge = gauge_at(0)
  gauge.record(:pour("a", 3000), start)
  gauge.record(:report(2500), start + 12h)
  gauge.correct_pour("a", 2900)
  gauge.pour("b", 500, Window { first: start, last: start + 6h }, start + 12h)
  expect gauge.estimate.level_at(start + 12h) == 2500
}

const half_day = Window { first: start, last: start + 12h }

test "a report made before anyone spoke of the truck has its water only if it shows it" {
  var before_truck = gauge_at(1000), after_truck = gauge_at(1000)
  before_truck.record(:report(1200), start + 1h)
  after_truck.record(:report(3900), start + 1h)
  before_truck.pour("a", 3000, half_day, start + 2h)
  after_truck.pour("a", 3000, half_day, start + 2h)
  expect before_truck.estimate.level_at(start + 2h) == 4159

  // The 100 liters used raised the rate to 1,056.
  expect after_truck.estimate.level_at(start + 2h) == 3856
}

test "a report from before the truck was sent can't have its water" {
  var gauge = gauge_at(0)
  gauge.record(:report(3000), start)
  gauge.pour("a", 3000, Window { ..half_day, first: start + 1s }, start + 1s)
  expect gauge.estimate.level == 6000
}

test "a delivery still counts after the clock is set back" {
  var gauge = gauge_at(0)
  gauge.record(:report(0), start + 24h * 365)
  gauge.pour("a", 3000, half_day, start + 1h)
  expect gauge.estimate.level_at(start + 25h) == 2000
}

type Steps = List<(Bool, Liters)> where it.size <= 60

test "forgetting old events doesn't change the estimate" (steps: Steps) {
  var plain = Estimate(1_000_000, 0, 1000, start), gauge = Gauge(plain), now = start
  for _ in 0..3 {
    for (is_report, liters) in steps {
      now += 5h
      change: Change = if is_report { :report(liters) } else { :pour("{now}", liters) }
      gauge.record(change, now)
      if is_report { plain.report(liters, now) } else { plain.pour(liters, now) }
      expect gauge.estimate == plain and gauge.events.size <= max_events
    }
  }
}

test "a delivery from before all that's remembered changes nothing" {
  var gauge = gauge_at(0)
  for hour in 1..=30 { gauge.record(:report(4000 - hour * 40), start + 1h * hour) }

  before = copy gauge
  gauge.pour("a", 500, Window { first: start, last: start + 1m }, start + 30h)
  expect gauge == before
}
