const start = Moment.from_seconds(1_800_000_000)

fn gauge_at(level: Liters) -> Gauge { Gauge(Estimate(9000, level, 1000, start)) }

test "a load that never came leaves no trace, even after a later report" {
  var honest = gauge_at(2000), cheated = gauge_at(2000)
  cheated.record(:pour("a", 3000), start + 1h)
  honest.record(:report(1000), start + 24h)
  cheated.record(:report(1000), start + 24h)
  expect cheated.estimate.daily_use == 2000

  cheated.correct_pour("a", 0)
  expect cheated.estimate == honest.estimate and honest.estimate.daily_use == 1000
}

test "water that a report has seen isn't added again" {
  var gauge = gauge_at(0)
  gauge.record(:pour("a", 3000), start)
  gauge.record(:report(2500), start + 12h)
  gauge.correct_pour("a", 2900)
  gauge.pour_late("b", 500, start + 6h)
  expect gauge.estimate.level_at(start + 12h) == 2500
}

type Steps = List<(Bool, Liters)> where it.size <= 60

test "forgetting old events doesn't change the estimate" (steps: Steps) {
  var plain = Estimate(1_000_000, 0, 1000, start), gauge = Gauge(plain), now = start
  for _ in 0..3 {
    for (is_report, liters) in steps {
      now += 5h
      change: Change = if is_report { :report(liters) } else { :pour("{now}", liters) }
      gauge.record(change, now)
      if is_report { plain.report(liters, now) } else { plain.pour(liters, now) }
      expect gauge.estimate == plain and gauge.events.size <= max_events
    }
  }
}

test "a delivery from before all that's remembered changes nothing" {
  var gauge = gauge_at(0)
  for hour in 1..=30 { gauge.record(:report(4000 - hour * 40), start + 1h * hour) }

  before = copy gauge
  gauge.pour_late("a", 500, start + 1m)
  expect gauge == before
}
