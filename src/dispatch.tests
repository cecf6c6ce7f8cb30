import ./amounts { Liters }
import ./stop { Answer }

type Driver = Int where 0 <= it <= 1
type TankNumber = Int where 0 <= it <= 6
type HoursAgo = Int where -5 <= it <= 5
type Nudge = Int where -1 <= it <= 1

// What someone may say was delivered, of the 50 liters that were planned.
table Figure | liters: Liters {
  nothing    | 0
  a_little   | 1
  half       | 25
  all        | 50
}

// A stop at `tank`, and what its driver and its steward said of it.
data Visit {
  driver: Driver,
  tank: TankNumber,
  hours: HoursAgo,
  ms: Nudge,
  said: Figure?,
  seen: Figure?,
}

fn Visit.ago(self) -> Duration { @hours * 1h + @ms * 1ms }

fn Visit.stop(self, now: Moment) -> Stop {
  (driver, tank) = ("driver{@driver}", "tank{@tank}")
  var stop = Stop(Plan {
    round: "",
    driver,
    truck: "",
    tank,
    neighborhood: "",
    kind: :clinic,
    liters: 50,
    at: now - 24h,
  })

  if @said is some(said) {
    stop.deliver(Answer { person: driver, liters: said.liters, note: "", at: now - @ago() })
  }

  // She can't answer 0 before the driver has spoken.
  if @seen is some(seen) and (@said is not none or seen is not :nothing) {
    stop.confirm(Answer { person: "thandi", liters: seen.liters, note: "", at: now })
  }

  stop
}

test "a tank is out of reach for just the driver who skipped it, to the millisecond" (
  visits: List<Visit>,
) {
  now = Moment.from_seconds(1_800_000_000)
  var state = State {}
  for number, visit in visits { state.stops.insert("{number}", visit.stop(now)) }

  skips =
    visits.filter(visit => visit.driver == 0 and visit.said == :nothing and visit.ago().abs() < 4h)
  expect skipped_tanks(state, "driver0", now) == Set.of(skips.map(visit => "tank{visit.tank}"))
}
