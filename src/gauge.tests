const start = Moment.from_seconds(1_800_000_000)

test "a load that never came leaves no trace, even after a later report" {
  var honest = Gauge(2000, 1000, start), cheated = Gauge(2000, 1000, start)
  cheated.record(:pour("a", 3000), 5000, start + 1h)
  honest.record(:report(1000), 5000, start + 24h)
  cheated.record(:report(1000), 5000, start + 24h)
  expect cheated.estimate.daily_use == 2000

  cheated.correct_pour("a", 0, 5000)
  expect cheated.estimate == honest.estimate and honest.estimate.daily_use == 1000
}

test "water that a report has seen isn't added again" {
  var gauge = Gauge(0, 1000, start)
  gauge.record(:pour("a", 3000), 9000, start)
  gauge.record(:report(2500), 9000, start + 12h)
  gauge.correct_pour("a", 2900, 9000)
  gauge.pour_late("b", 500, 9000, start + 6h)
  expect gauge.estimate.level_at(start + 12h) == 2500
}

type Steps = List<(Bool, Liters)> where it.size <= 60

test "forgetting old events doesn't change the estimate" (steps: Steps) {
  var gauge = Gauge(0, 1000, start), plain = Estimate(0, 1000, start), now = start
  for _ in 0..3 {
    for (is_report, liters) in steps {
      now += 5h
      change: Change = if is_report { :report(liters) } else { :pour("{now}", liters) }
      gauge.record(change, 1_000_000, now)
      if is_report { plain.report(liters, now) } else { plain.pour(liters, 1_000_000, now) }
      expect gauge.estimate == plain and gauge.events.size <= max_events
    }
  }
}

test "a delivery from before all that's remembered changes nothing" {
  var gauge = Gauge(0, 1000, start)
  for hour in 1..=30 {
    gauge.record(:report(4000 - hour * 40), 5000, start + 1h * hour)
  }

  before = copy gauge
  gauge.pour_late("a", 500, 5000, start + 1m)
  expect gauge == before
}
