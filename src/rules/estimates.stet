// The rules about what moves a tank's estimate, from which its room and its place in the queue
// come.
import server/saved_state { Tx }
import /src/estimate { Estimate }
import /src/gauge { Gauge, Window }
import /src/state { control_role, State }
import /src/stop { Stop }

pub fn only_stewards_report(before: State, after: State, tx: Tx) -> Bool {
  after.tanks.all_changes(before.tanks, (id, was, now) => {
    was?.gauge.reported_at == now?.gauge.reported_at or before.is_steward(tx.user_id, id)
  })
}

// This works out what the gauge should have become after an answer. So a change may answer for one
// of a tank's stops, and no more.
pub fn count_every_answer(before: State, after: State, tx: Tx) -> Bool {
  after.stops.all_changes(before.stops, (id, was, now) => {
    stop = now else return true
    if not has_new_answer(was, stop) { return true }

    tank = stop.plan.tank
    liters = stop.poured() else return false
    var gauge = before.tank(tank).gauge
    if was is some(earlier) and earlier.poured() is not none {
      gauge.correct_pour(id, liters)
    } else {
      gauge.pour(id, liters, Window { first: stop.plan.at, last: stop.plan.lapses_at() }, tx.now)
    }

    may_become(gauge, after.tank(tank).gauge, before.is_steward(tx.user_id, tank), tx)
  })
}

pub fn move_only_with_cause(before: State, after: State, tx: Tx) -> Bool {
  after.tanks.all_changes(before.tanks, (id, was, now) => {
    (some(a), some(b)) = (was, now) else return true
    may_become(a.gauge, b.gauge, before.is_steward(tx.user_id, id), tx)
      or has_answered_stop(before, after, id)
  })
}

// The two times are written out, so that a slip in `Stop.level_goes_stale_at` breaks this rule.
pub fn take_no_late_level(before: State, after: State, tx: Tx) -> Bool {
  after.stops.all_changes(before.stops, (_, was, now) => {
    stop = now else return true
    tank = stop.plan.tank
    not has_new_answer(was, stop)
      or after.tanks.get(tank)?.gauge.reported_at == before.tanks.get(tank)?.gauge.reported_at
      or if stop.delivery is some(said) {
        tx.now <= said.at + 1h
      } else {
        tx.now <= stop.plan.at + 12h
      }
  })
}

fn has_new_answer(was: Stop?, now: Stop) -> Bool {
  (was?.delivery, was?.confirmation, was?.ruling) != (now.delivery, now.confirmation, now.ruling)
}

fn has_answered_stop(before: State, after: State, tank: Str) -> Bool {
  not after.stops.all_changes(before.stops, (_, was, now) => {
    not (now is some(stop) and stop.plan.tank == tank and has_new_answer(was, stop))
  })
}

// Whether `now` is `was` with nothing added but a steward's report, or the control room's settings.
fn may_become(was: Gauge, now: Gauge, is_steward: Bool, tx: Tx) -> Bool {
  if was == now { return true }

  Estimate { level, capacity, daily_use, .. } = now.estimate
  if is_steward and level <= was.estimate.capacity {
    var reported = was
    reported.report(level, tx.now)
    if reported == now { return true }
  }

  var set = was
  if capacity != was.estimate.capacity { set.set_capacity(capacity, tx.now) }
  if daily_use != was.estimate.daily_use { set.set_daily_use(daily_use, tx.now) }
  tx.role >= control_role and set == now
}
