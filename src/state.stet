// The stored data, and the rules that every change to it has to follow.
import time
import unicode
import server/saved_state { Tx }
import server/store
import ./amounts { Liters, Load }
import ./calendar
import ./estimate { Estimate }
import ./gauge { Gauge, Window }
import ./money { Amount, Hire, Rate }
import ./names { is_readable, Name }
import ./roads { TruckSize }
import ./statement { Line, Statement }
import ./stop { Stop }
import ./tank { Tank }

part state/rows, state/indexes, state/lookups

// A member with this role or a higher one works in the control room.
pub const control_role = 1

pub type Rows<Row: Copy + Owned, By: store.Indexes<Text, Row>> =
  store.Table<Text, Row, store.InMemory, By>

pub type State {
  pub neighborhoods: Rows<Neighborhood, NeighborhoodIndexes> = store.Table(),
  pub filling_points: Rows<FillingPoint, FillingPointIndexes> = store.Table(),
  pub tanks: Rows<Tank, TankIndexes> = store.Table(),
  pub stewards: store.Table<(Text, Text), Steward, store.InMemory, StewardIndexes> = store.Table(),
  pub trucks: Rows<Truck, TruckIndexes> = store.Table(),
  pub rounds: Rows<Round, RoundIndexes> = store.Table(),
  pub stops: Rows<Stop, StopIndexes> = store.Table(),
  pub contractors: Rows<Contractor, ContractorIndexes> = store.Table(),
  pub statements: Rows<Statement, StatementIndexes> = store.Table(),
  pub lines: store.Table<(Text, Text), Line, store.InMemory, LineIndexes> = store.Table(),
  pub unbilled: store.Table<(Text, time.Date, Text), Unbilled> = store.Table(),

  // The last rate that was backdated to each stop, by its id. It's kept apart from the stops, since
  // 12,000 of those with long notes are more than one change may write.
  pub backdated: store.Table<Text, Rate> = store.Table(),
}

pub State is store.Tables

pub const database = saved_state.Database<State>.new()

pub State is saved_state.Stored {
  keeps_members = true

  // This runs after every change, whichever route or job made it. If a rule is broken, nothing is
  // saved.
  fn rules(before: State, after: State, edit tx: Tx) {
    guard_setup(before, after, edit tx)
    guard_names(before, after, edit tx)
    guard_plans(before, after, edit tx)

    stewards_confirm = after.stops.all_changes(before.stops, (_, was, now) => {
      was?.confirmation == now?.confirmation
        or (was?.confirmation is none
          and now is some(stop)
          and stop.confirmation?.person == tx.user_id
          and before.is_steward(tx.user_id, stop.plan.tank))
    })

    kept_confirmations =
      tx.keeps_rule("a stop is confirmed once, by its tank's steward", stewards_confirm)
    proved require kept_confirmations

    drivers_deliver = after.stops.all_changes(before.stops, (_, was, now) => {
      was?.delivery == now?.delivery or (was?.delivery is none and now?.plan.driver == tx.user_id)
    })

    kept_deliveries = tx.keeps_rule("a stop is reported once, by its driver", drivers_deliver)
    proved require kept_deliveries

    control_settles = after.stops.all_changes(before.stops, (_, was, now) => {
      was?.ruling == now?.ruling
        or (was?.ruling is none and now?.ruling?.person == tx.user_id and tx.role >= control_role)
    })

    kept_rulings = tx.keeps_rule("a dispute is settled once, by the control room", control_settles)
    proved require kept_rulings

    guard_estimates(before, after, edit tx)
    guard_rates(before, after, edit tx)
    guard_statements(before, after, edit tx)
    guard_billing(before, after, edit tx)
  }
}

fn guard_setup(before: State, after: State, edit tx: Tx) {
  // A new table won't compile until it's listed here.
  State {
    neighborhoods,
    filling_points,
    tanks,
    stewards,
    trucks,
    contractors,
    rounds: _,
    stops: _,
    statements: _,
    lines: _,
    unbilled: _,
    backdated: _,
  } = after

  same_setup = neighborhoods.all_changes(before.neighborhoods, (_, _, _) => false)
    and filling_points.all_changes(before.filling_points, (_, _, _) => false)
    and trucks.all_changes(before.trucks, (_, _, _) => false)
    and contractors.all_changes(before.contractors, (_, _, _) => false)
    and stewards.all_changes(before.stewards, (_, _, _) => false)
    and tanks.all_changes(
      before.tanks,
      (_, was, now) => was is some(a) and now is some(b) and has_same_setup(a, b),
    )
  kept_setup =
    tx.keeps_rule("only the control room sets things up", tx.role >= control_role or same_setup)
  proved require kept_setup

  // A capacity is replayed from a tank's events, and a proof would start from any events at all.
  same_sizes = tanks.all_changes(before.tanks, (_, was, now) => {
    was?.gauge.estimate.capacity == now?.gauge.estimate.capacity
  })

  tx.guard_rule(
    "only the control room sets a tank's capacity",
    tx.role >= control_role or same_sizes,
  )

  stewards_report = tanks.all_changes(before.tanks, (id, was, now) => {
    was?.gauge.reported_at == now?.gauge.reported_at or before.is_steward(tx.user_id, id)
  })

  kept_reports = tx.keeps_rule("only a tank's stewards report its level", stewards_report)
  proved require kept_reports
}

// A name that's left as it was isn't tested.
fn guard_names(before: State, after: State, edit tx: Tx) {
  State { neighborhoods, filling_points, tanks, trucks, contractors, statements, .. } = after
  good_names = neighborhoods.all_new_values(before.neighborhoods, it => it.name, is_readable)
    and filling_points.all_new_values(before.filling_points, it => it.name, is_readable)
    and tanks.all_new_values(before.tanks, it => it.name, is_readable)
    and trucks.all_new_values(before.trucks, it => it.name, is_readable)
    and contractors.all_new_values(before.contractors, it => it.name, is_readable)

  good_references = statements.all_changes(before.statements, (_, was, now) => {
    some(:paid(_, reference)) = now?.status else return true
    was?.status == now?.status or is_readable(reference)
  })

  kept_names = tx.keeps_rule("a new name or reference can be read", good_names and good_references)
  proved require kept_names
}

// Whether two tanks differ only in their estimates. The reserves are compared first, since one
// tank's may not fit in the other's capacity.
fn has_same_setup(a: Tank, b: Tank) -> Bool {
  a.reserve == b.reserve and Tank { ..a, gauge: b.gauge } == b
}

// Every tank's room and place in the queue come from its estimate, so these rules work out what
// each gauge should have become. A change may answer for one of a tank's stops, and no more.
fn guard_estimates(before: State, after: State, edit tx: Tx) {
  is_counted = after.stops.all_changes(before.stops, (id, was, now) => {
    stop = now else return true
    if not has_new_answer(was, stop) { return true }

    tank = stop.plan.tank
    liters = stop.poured() else return false
    var gauge = before.tank(tank).gauge
    if was is some(earlier) and earlier.poured() is not none {
      gauge.correct_pour(id, liters)
    } else {
      gauge.pour(id, liters, Window { first: stop.plan.at, last: stop.plan.lapses_at() }, tx.now)
    }

    may_become(gauge, after.tank(tank).gauge, before.is_steward(tx.user_id, tank), tx)
  })

  tx.guard_rule("a tank gets the water that its stops are said to have brought", is_counted)

  has_cause = after.tanks.all_changes(before.tanks, (id, was, now) => {
    (some(a), some(b)) = (was, now) else return true
    may_become(a.gauge, b.gauge, before.is_steward(tx.user_id, id), tx)
      or has_answered_stop(before, after, id)
  })

  tx.guard_rule("an estimate only moves by a delivery, a report or a setting", has_cause)

  is_fresh = after.stops.all_changes(before.stops, (_, was, now) => {
    stop = now else return true
    tank = stop.plan.tank
    not has_new_answer(was, stop)
      or after.tanks.get(tank)?.gauge.reported_at == before.tanks.get(tank)?.gauge.reported_at
      or if stop.delivery is some(said) {
        tx.now <= said.at + 1h
      } else {
        tx.now <= stop.plan.at + 12h
      }
  })

  kept_fresh = tx.keeps_rule("a late answer about a stop brings no level", is_fresh)
  proved require kept_fresh
}

fn has_new_answer(was: Stop?, now: Stop) -> Bool {
  (was?.delivery, was?.confirmation, was?.ruling) != (now.delivery, now.confirmation, now.ruling)
}

fn has_answered_stop(before: State, after: State, tank: Str) -> Bool {
  not after.stops.all_changes(before.stops, (_, was, now) => {
    not (now is some(stop) and stop.plan.tank == tank and has_new_answer(was, stop))
  })
}

// Whether `now` is `was` with nothing added but a steward's report, or the control room's settings.
fn may_become(was: Gauge, now: Gauge, is_steward: Bool, tx: Tx) -> Bool {
  if was == now { return true }

  Estimate { level, capacity, daily_use, .. } = now.estimate
  if is_steward and level <= was.estimate.capacity {
    var reported = was
    reported.record(:report(level), tx.now)
    if reported == now { return true }
  }

  var set = was
  if capacity != was.estimate.capacity { set.record(:capacity(capacity), tx.now) }
  if daily_use != was.estimate.daily_use { set.record(:daily_use(daily_use), tx.now) }
  tx.role >= control_role and set == now
}

// The planner is proved to keep these, but that doesn't cover what it's told about the tanks.
fn guard_plans(before: State, after: State, edit tx: Tx) {
  (rounds, stops) = (after.rounds, after.stops)
  is_kept = rounds.all_old_rows(before.rounds, _ => false)
    and stops.all_changes(before.stops, (_, was, now) => was is none or was?.plan == now?.plan)
  kept_plans = tx.keeps_rule("a plan is never changed", is_kept)
  proved require kept_plans

  within_load = stops.all_new_values(
    before.stops,
    stop => stop.plan,
    plan => {
      rounds.get(plan.round) is some(round)
        and after.trucks.get(plan.truck) is some(truck)
        and stops.sum_by(it => it.planned, plan.round) <= round.load <= truck.capacity
    },
  )
  tx.guard_rule("a round's drops fit in its truck", within_load)

  within_room = stops.all_new_values(
    before.stops,
    stop => stop.plan,
    plan => {
      after.tanks.get(plan.tank)?.gauge.estimate is some(tank)
        and stops.sum_by(it => it.on_the_way, plan.tank) <= tank.capacity - tank.level_at(tx.now)
    },
  )
  tx.guard_rule("a drop fits in its tank, with all that's on its way", within_room)

  within_reach = stops.all_new_values(
    before.stops,
    stop => stop.plan,
    plan => {
      after.tanks.get(plan.tank) is some(tank)
        and after.trucks.get(plan.truck) is some(truck)
        and roads.can_use(truck.size, tank.road)
    },
  )
  kept_roads = tx.keeps_rule("a truck is only sent where it can go", within_reach)
  proved require kept_roads

  on_its_terms = stops.all_new_values(
    before.stops,
    stop => stop.plan,
    plan => {
      after.trucks.get(plan.truck) is some(truck)
        and plan.hire?.contractor == truck.contractor
        and if plan.hire is some(hire) {
          after.contractors.get(hire.contractor)?.rate == hire.rate
        } else {
          true
        }
    },
  )
  kept_terms = tx.keeps_rule("a stop is planned with its truck's contractor and rate", on_its_terms)
  proved require kept_terms
}

// A rule can't see the day that was asked for, so `billing.backdate` claims which stops it covers.
fn guard_rates(before: State, after: State, edit tx: Tx) {
  is_own_rate = after.backdated.all_changes(before.backdated, (id, _, now) => {
    tx.role >= control_role
      and after.stops.get(id)?.plan.hire is some(hire)
      and after.contractors.get(hire.contractor) is some(contractor)
      and now == contractor.rate
  })

  kept_rates = tx.keeps_rule("the control room backdates a contractor's own rate", is_own_rate)
  proved require kept_rates

  same_rates = after.backdated.all_changes(before.backdated, (_, _, _) => false)
  same_water = after.stops.all_changes(before.stops, (_, _, _) => false)
    and after.rounds.all_changes(before.rounds, (_, _, _) => false)
    and after.tanks.all_changes(before.tanks, (_, _, _) => false)
  kept_water = tx.keeps_rule("backdating changes no liters", same_rates or same_water)
  proved require kept_water

  sets_for_others = after.contractors.all_changes(before.contractors, (id, was, now) => {
    was is none or was?.rate == now?.rate or not before.has_driven_for(tx.user_id, id)
  })

  backdates_for_others = after.backdated.all_changes(before.backdated, (id, _, _) => {
    hire = after.stops.get(id)?.plan.hire else return true
    not before.has_driven_for(tx.user_id, hire.contractor)
  })

  kept_impartial = tx.keeps_rule(
    "nobody changes the rate of a contractor that they've driven for",
    sets_for_others and backdates_for_others,
  )
  proved require kept_impartial
}

// Who may issue, pay and void, and what stays as it was issued.
fn guard_statements(before: State, after: State, edit tx: Tx) {
  (statements, lines) = (after.statements, after.lines)
  is_untouched = statements.all_changes(before.statements, (_, _, _) => false)
    and lines.all_changes(before.lines, (_, _, _) => false)
  kept_control =
    tx.keeps_rule("only the control room keeps statements", tx.role >= control_role or is_untouched)
  proved require kept_control

  is_closed_once = statements.all_changes(before.statements, (_, was, now) => {
    earlier = was else return now?.status == :issued
    now is some(later) and Statement { ..later, status: :issued } == earlier
  })

  kept_statements =
    tx.keeps_rule("a statement only changes by being paid or voided, once", is_closed_once)
  proved require kept_statements

  same_lines = lines.all_changes(before.lines, (key, was, now) => {
    earlier = was else return not before.statements.has(key.0)
    now is some(later) and Line { ..later, is_void: earlier.is_void } == earlier
  })

  kept_lines = tx.keeps_rule("a statement's lines never change", same_lines)
  proved require kept_lines

  in_sequence = statements.all_changes(before.statements, (_, was, now) => {
    (none, some(new)) = (was, now) else return true
    new.number == before.statements.count_by(it => it.contractor, new.contractor) + 1
      and statements.count_by(it => it.contractor, new.contractor) <= new.number
  })

  kept_numbers = tx.keeps_rule("a contractor's statements are numbered from 1", in_sequence)
  proved require kept_numbers

  takes_two = statements.all_changes(before.statements, (_, _, now) => {
    statement = now else return true
    match statement.status {
      :issued => statement.issued.person == tx.user_id
      :paid(by, _) => by.person == tx.user_id and statement.issued.person != tx.user_id
      :void(by) => by.person == tx.user_id
    }
  })

  kept_two = tx.keeps_rule("a statement is signed in person, and not paid by its issuer", takes_two)
  proved require kept_two

  issued_for_others = lines.all_changes(before.lines, (key, was, _) => {
    was is not none or after.stops.get(key.1)?.plan.driver != tx.user_id
  })

  closed_for_others = statements.all_changes(before.statements, (id, _, now) => {
    now?.status is not some(:paid(_, _) | :void(_))
      or after.stops_on(id).all(stop => after.stops.get(stop)?.plan.driver != tx.user_id)
  })

  is_impartial = issued_for_others and closed_for_others
  kept_impartial = tx.keeps_rule("nobody issues, pays or voids for their own driving", is_impartial)
  proved require kept_impartial

  voids_latest = statements.all_changes(before.statements, (id, _, now) => {
    statement = now else return true
    statement.status is not :void(_) or not before.has_later_statement(statement.contractor, id)
  })

  kept_voids = tx.keeps_rule("only the latest statement is voided", voids_latest)
  proved require kept_voids
}

// Together, these have every credited liter billed once.
fn guard_billing(before: State, after: State, edit tx: Tx) {
  (statements, lines) = (after.statements, after.lines)
  is_marked = after.stops.all_changes(before.stops, (id, _, _) => is_marked_if_unbilled(after, id))
    and lines.all_changes(before.lines, (key, _, _) => is_marked_if_unbilled(after, key.1))
    and after.backdated.all_changes(
      before.backdated,
      (id, _, _) => is_marked_if_unbilled(after, id),
    )
    and after.unbilled.all_changes(before.unbilled, (key, _, _) => {
      plan = after.stop(key.2).plan
      plan.hire?.contractor == key.0 and plan.day() == key.1 and is_marked_if_unbilled(after, key.2)
    })

  tx.guard_rule("a stop is unbilled while what it has earned differs from what's billed", is_marked)

  adds_up = statements.all_changes(before.statements, (id, was, now) => {
    (none, some(new)) = (was, now) else return true
    bills_all_that_is_due(after, id, new)
  })

  tx.guard_rule("a statement bills its contractor's credit up to its day", adds_up)

  follows_statement = lines.all_changes(before.lines, (key, _, now) => {
    statements.get(key.0) is some(statement) and now?.is_void == (statement.status is :void(_))
  })

  voided_whole = statements.all_changes(before.statements, (id, _, now) => {
    now?.status is not some(:void(_)) or lines.all().under(id).values().all(line => line.is_void)
  })

  tx.guard_rule("a line is void when its statement is", follows_statement and voided_whole)
}

fn is_marked_if_unbilled(state: State, id: Str) -> Bool {
  stop = state.stops.get(id) else return true
  hire = stop.plan.hire else return true
  state.unbilled.has((hire.contractor, stop.plan.day(), id))
    == (stop.earned(state.backdated.get(id)) != state.billed(id))
}

fn bills_all_that_is_due(state: State, id: Str, statement: Statement) -> Bool {
  Statement { contractor, through, total, line_count, .. } = statement
  lines = state.lines.all().under(id).to_list()
  lines.size == line_count
    and money.total(lines.map(((_, line)) => line.amount)) == total
    and state.unbilled.all().under(contractor).through((contractor, through)).count() == 0
    and lines.all(((key, line)) => {
      (stop, backdated) = (state.stop(key.1), state.backdated.get(key.1))
      stop.plan.hire?.contractor == contractor
        and stop.plan.day() <= through
        and line.rate == stop.rate(backdated)
        and state.billed(key.1) == stop.earned(backdated)
    })
}
