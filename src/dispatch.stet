// Giving a driver a round: finds the tanks that they could serve, and saves the planner's answer.
import error
import server/saved_state { Tx }
import ./access
import ./amounts { Load }
import ./calendar
import ./planner { Outlook }
import ./state { FillingPoint, Round, State }
import ./stop { Plan, Stop }
import ./tank { Tank }
import ./roads

const max_daily_rounds = 100  // for each driver

// A tank that a driver couldn't get to is out of their reach for this long.
const skip_time = 4h

// Returns the new round's id. With no `wanted` load, the truck can be filled.
pub fn start_round(edit state: State, edit tx: Tx, filling_point: Str, wanted: Load?) -> Text {
  // What's saved is the planner's answer, for the caller's truck and all that the point serves,
  // apart from tanks that the caller has skipped.
  claim if succeeds {
    state.rounds.row(result) is some(saved)
      and state.trucks.row(saved.truck) is some(driven)
      and state.filling_points.row(filling_point) is some(start)
      and saved.driver == tx.user_id
      and driven.driver == tx.user_id
      and saved.load == (wanted else driven.capacity)
      and saved.load <= driven.capacity
      and {
        skipped = skipped_tanks(old state, tx.user_id, tx.now)
        (ids, seen) = tanks_served(old state, start.neighborhoods, skipped, tx.now)
        planned = planner.plan(driven.size, saved.load, seen)
        saved.stops.size == planned.size and every i, id in saved.stops {
          state.stops.row(id) is some(stop)
            and stop.status() is :on_the_way
            and stop.plan.driver == tx.user_id
            and stop.plan.tank == ids[planned[i].tank]
            and stop.plan.liters == planned[i].liters
            and not skipped.has(stop.plan.tank)
        }
      }
  }

  (truck_id, truck) = access.truck_to_drive(state, tx)
  load = wanted else truck.capacity
  error.check(load <= truck.capacity, "That's more than the truck holds.", code: "bad_load")
  point = open_point(state, filling_point)
  check_free(state, tx, truck_id)

  out_of_reach = skipped_tanks(state, tx.user_id, tx.now)
  (tank_ids, outlooks) = tanks_served(state, point.neighborhoods, out_of_reach, tx.now)
  drops = planner.plan(truck.size, load, outlooks)
  if drops.is_empty() {
    fail error.conflict("No tank that you can reach from here needs water.", code: "no_work")
  }

  (round, driver, at) = (tx.new_id(), tx.user_id, tx.now)
  hire = state.hire_of(truck)
  var stops = List<Text>()
  for done, drop in drops {
    invariant stops.size == done
    invariant every i, id in stops {
      state.stops.row(id) is some(stop)
        and stop.status() is :on_the_way
        and stop.plan.driver == driver
        and stop.plan.tank == tank_ids[drops[i].tank]
        and stop.plan.liters == drops[i].liters
    }

    id = tx.new_id()
    tank = tank_ids[drop.tank]
    Tank { neighborhood, kind, .. } = state.tank(tank)
    plan = Plan {
      round,
      driver,
      truck: truck_id,
      tank,
      neighborhood,
      kind,
      liters: drop.liters,
      at,
      hire,
    }

    state.stops.insert(id, Stop(plan))
    stops.push(id)
  }

  state.rounds.insert(round, Round { driver, truck: truck_id, filling_point, load, at, stops })
  round
}

fn open_point(state: State, id: Str) -> FillingPoint {
  point = state.filling_points.get(id)
    else fail error.bad_request("There's no such filling point.", code: "no_filling_point")
  if not point.is_open {
    fail error.conflict("That filling point is closed.", code: "closed")
  }

  point
}

// A truck that has changed hands is still busy with its last driver's round.
fn check_free(state: State, tx: Tx, truck: Str) {
  if state.stops.count_by(it => it.busy_driver, tx.user_id) > 0
      or state.stops.count_by(it => it.busy_truck, truck) > 0 {
    fail error.conflict("The last round still has stops to make.", code: "round_open")
  }

  if state.rounds.count_by(it => it.driver_and_day, (tx.user_id, calendar.day_of(tx.now)))
      >= max_daily_rounds {
    fail error.conflict("You've had too many rounds today.", code: "too_many")
  }
}

// A skip can be a little after `now`, if the clock has been set back.
fn skipped_tanks(state: State, driver: Text, now: Moment) -> Set<Text> {
  skips = state.stops
    .all_by(it => it.skipped)
    .after((driver, now - skip_time))
    .before((driver, now + skip_time))
  Set.of(skips.values().map(stop => stop.plan.tank))
}

// Whether this is a tank in service in one of these neighborhoods, and isn't among the `skipped`.
spec fn is_served(state: State, id: Text, neighborhoods: [Text], skipped: Set<Text>) -> Bool {
  state.tanks.row(id) is some(tank)
    and tank.in_service
    and neighborhoods.has(tank.neighborhood)
    and not skipped.has(id)
}

spec fn has_no_repeats(ids: [Text]) -> Bool {
  every j in 0..ids.size {
    every i in 0..j { ids[i] != ids[j] }
  }
}

// Returns the ids and outlooks of the tanks in service in these neighborhoods, but for the
// `skipped`.
fn tanks_served(
  state: State,
  served: Set<Text>,
  skipped: Set<Text>,
  now: Moment,
) -> (List<Text>, List<Outlook>) {
  claim result.0.size == result.1.size and has_no_repeats(result.0)
  claim every id: Text {
    result.0.has(id) == is_served(state, id, served.keys(), skipped)
  }

  claim every i, id in result.0 { state.tanks.row(id)?.road == result.1[i].road }
  claim every i, id in result.0 {
    state.tanks.row(id) is some(tank) and result.1[i] == tank.outlook(state.on_the_way(id), now)
  }

  var ids = List<Text>(), outlooks = List<Outlook>()
  neighborhoods = served.keys()
  for done, neighborhood in neighborhoods {
    invariant every id: Text {
      ids.has(id) == is_served(state, id, neighborhoods[..done], skipped)
    }

    invariant every i, id in ids { state.tanks.row(id)?.road == outlooks[i].road }

    prove not neighborhoods[..done].has(neighborhood)
    for row in state.tanks.all_with_key(it => it.neighborhood, neighborhood) {
      invariant ids.size == outlooks.size and has_no_repeats(ids)
      invariant every id: Text {
        ids.has(id)
          == (is_served(state, id, neighborhoods[..done + 1], skipped)
            and not _rest.rows_left().has(id))
      }

      invariant every i, id in ids {
        state.tanks.row(id) is some(tank) and outlooks[i] == tank.outlook(state.on_the_way(id), now)
      }

      (id, tank) = (row.key(), row.value())
      if not tank.in_service or skipped.has(id) { continue }
      outlooks.push(tank.outlook(state.on_the_way(id), now))
      ids.push(id)
    }
  }

  (ids, outlooks)
}
