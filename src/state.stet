// The stored data, and the rules that every change to it has to follow.
import time
import unicode
import server/saved_state { Tx }
import server/store
import ./amounts { Liters, Load }
import ./calendar
import ./money { Amount, Hire, Rate }
import ./names { Name }
import ./roads { TruckSize }
import ./rules
import ./statement { Line, Statement }
import ./stop { Stop }
import ./tank { Tank }

part state/rows, state/indexes, state/lookups

// A member with this role or a higher one works in the control room.
pub const control_role = 1

pub type Rows<Row: Copy + Owned, By: store.Indexes<Text, Row>> =
  store.Table<Text, Row, store.InMemory, By>

pub type State {
  pub neighborhoods: Rows<Neighborhood, NeighborhoodIndexes> = store.Table(),
  pub filling_points: Rows<FillingPoint, FillingPointIndexes> = store.Table(),
  pub tanks: Rows<Tank, TankIndexes> = store.Table(),
  pub stewards: store.Table<(Text, Text), Steward, store.InMemory, StewardIndexes> = store.Table(),
  pub trucks: Rows<Truck, TruckIndexes> = store.Table(),
  pub rounds: Rows<Round, RoundIndexes> = store.Table(),
  pub stops: Rows<Stop, StopIndexes> = store.Table(),
  pub contractors: Rows<Contractor, ContractorIndexes> = store.Table(),
  pub statements: Rows<Statement, StatementIndexes> = store.Table(),
  pub lines: store.Table<(Text, Text), Line, store.InMemory, LineIndexes> = store.Table(),
  pub unbilled: store.Table<(Text, time.Date, Text), Unbilled> = store.Table(),

  // The last rate that was backdated to each stop, by its id. It's kept apart from the stops, since
  // 12,000 of those with long notes are more than one change may write.
  pub backdated: store.Table<Text, Rate> = store.Table(),
}

pub State is store.Tables

pub const database = saved_state.Database<State>.new()

pub State is saved_state.Stored {
  keeps_members = true

  // This runs after every change, whichever route or job made it. If a rule is broken, nothing is
  // saved.
  fn rules(before: State, after: State, edit tx: Tx) {
    rules.guard_all(before, after, edit tx)
    guard_rates(before, after, edit tx)
    guard_statements(before, after, edit tx)
    guard_billing(before, after, edit tx)
  }
}

// A rule can't see the day that was asked for, so `billing.backdate` claims which stops it covers.
fn guard_rates(before: State, after: State, edit tx: Tx) {
  is_own_rate = after.backdated.all_changes(before.backdated, (id, _, now) => {
    tx.role >= control_role
      and after.stops.get(id)?.plan.hire is some(hire)
      and after.contractors.get(hire.contractor) is some(contractor)
      and now == contractor.rate
  })

  kept_rates = tx.keeps_rule("the control room backdates a contractor's own rate", is_own_rate)
  proved require kept_rates

  same_rates = after.backdated.all_changes(before.backdated, (_, _, _) => false)
  same_water = after.stops.all_changes(before.stops, (_, _, _) => false)
    and after.rounds.all_changes(before.rounds, (_, _, _) => false)
    and after.tanks.all_changes(before.tanks, (_, _, _) => false)
  kept_water = tx.keeps_rule("backdating changes no liters", same_rates or same_water)
  proved require kept_water

  sets_for_others = after.contractors.all_changes(before.contractors, (id, was, now) => {
    was is none or was?.rate == now?.rate or not before.has_driven_for(tx.user_id, id)
  })

  backdates_for_others = after.backdated.all_changes(before.backdated, (id, _, _) => {
    hire = after.stops.get(id)?.plan.hire else return true
    not before.has_driven_for(tx.user_id, hire.contractor)
  })

  kept_impartial = tx.keeps_rule(
    "nobody changes the rate of a contractor that they've driven for",
    sets_for_others and backdates_for_others,
  )
  proved require kept_impartial
}

// Who may issue, pay and void, and what stays as it was issued.
fn guard_statements(before: State, after: State, edit tx: Tx) {
  (statements, lines) = (after.statements, after.lines)
  is_untouched = statements.all_changes(before.statements, (_, _, _) => false)
    and lines.all_changes(before.lines, (_, _, _) => false)
  kept_control =
    tx.keeps_rule("only the control room keeps statements", tx.role >= control_role or is_untouched)
  proved require kept_control

  is_closed_once = statements.all_changes(before.statements, (_, was, now) => {
    earlier = was else return now?.status == :issued
    now is some(later) and Statement { ..later, status: :issued } == earlier
  })

  kept_statements =
    tx.keeps_rule("a statement only changes by being paid or voided, once", is_closed_once)
  proved require kept_statements

  same_lines = lines.all_changes(before.lines, (key, was, now) => {
    earlier = was else return not before.statements.has(key.0)
    now is some(later) and Line { ..later, is_void: earlier.is_void } == earlier
  })

  kept_lines = tx.keeps_rule("a statement's lines never change", same_lines)
  proved require kept_lines

  in_sequence = statements.all_changes(before.statements, (_, was, now) => {
    (none, some(new)) = (was, now) else return true
    new.number == before.statements.count_by(it => it.contractor, new.contractor) + 1
      and statements.count_by(it => it.contractor, new.contractor) <= new.number
  })

  kept_numbers = tx.keeps_rule("a contractor's statements are numbered from 1", in_sequence)
  proved require kept_numbers

  takes_two = statements.all_changes(before.statements, (_, _, now) => {
    statement = now else return true
    match statement.status {
      :issued => statement.issued.person == tx.user_id
      :paid(by, _) => by.person == tx.user_id and statement.issued.person != tx.user_id
      :void(by) => by.person == tx.user_id
    }
  })

  kept_two = tx.keeps_rule("a statement is signed in person, and not paid by its issuer", takes_two)
  proved require kept_two

  issued_for_others = lines.all_changes(before.lines, (key, was, _) => {
    was is not none or after.stops.get(key.1)?.plan.driver != tx.user_id
  })

  closed_for_others = statements.all_changes(before.statements, (id, _, now) => {
    now?.status is not some(:paid(_, _) | :void(_))
      or after.stops_on(id).all(stop => after.stops.get(stop)?.plan.driver != tx.user_id)
  })

  is_impartial = issued_for_others and closed_for_others
  kept_impartial = tx.keeps_rule("nobody issues, pays or voids for their own driving", is_impartial)
  proved require kept_impartial

  voids_latest = statements.all_changes(before.statements, (id, _, now) => {
    statement = now else return true
    statement.status is not :void(_) or not before.has_later_statement(statement.contractor, id)
  })

  kept_voids = tx.keeps_rule("only the latest statement is voided", voids_latest)
  proved require kept_voids
}

// Together, these have every credited liter billed once.
fn guard_billing(before: State, after: State, edit tx: Tx) {
  (statements, lines) = (after.statements, after.lines)
  is_marked = after.stops.all_changes(before.stops, (id, _, _) => is_marked_if_unbilled(after, id))
    and lines.all_changes(before.lines, (key, _, _) => is_marked_if_unbilled(after, key.1))
    and after.backdated.all_changes(
      before.backdated,
      (id, _, _) => is_marked_if_unbilled(after, id),
    )
    and after.unbilled.all_changes(before.unbilled, (key, _, _) => {
      plan = after.stop(key.2).plan
      plan.hire?.contractor == key.0 and plan.day() == key.1 and is_marked_if_unbilled(after, key.2)
    })

  tx.guard_rule("a stop is unbilled while what it has earned differs from what's billed", is_marked)

  adds_up = statements.all_changes(before.statements, (id, was, now) => {
    (none, some(new)) = (was, now) else return true
    bills_all_that_is_due(after, id, new)
  })

  tx.guard_rule("a statement bills its contractor's credit up to its day", adds_up)

  follows_statement = lines.all_changes(before.lines, (key, _, now) => {
    statements.get(key.0) is some(statement) and now?.is_void == (statement.status is :void(_))
  })

  voided_whole = statements.all_changes(before.statements, (id, _, now) => {
    now?.status is not some(:void(_)) or lines.all().under(id).values().all(line => line.is_void)
  })

  tx.guard_rule("a line is void when its statement is", follows_statement and voided_whole)
}

fn is_marked_if_unbilled(state: State, id: Str) -> Bool {
  stop = state.stops.get(id) else return true
  hire = stop.plan.hire else return true
  state.unbilled.has((hire.contractor, stop.plan.day(), id))
    == (stop.earned(state.backdated.get(id)) != state.billed(id))
}

fn bills_all_that_is_due(state: State, id: Str, statement: Statement) -> Bool {
  Statement { contractor, through, total, line_count, .. } = statement
  lines = state.lines.all().under(id).to_list()
  lines.size == line_count
    and money.total(lines.map(((_, line)) => line.amount)) == total
    and state.unbilled.all().under(contractor).through((contractor, through)).count() == 0
    and lines.all(((key, line)) => {
      (stop, backdated) = (state.stop(key.1), state.backdated.get(key.1))
      stop.plan.hire?.contractor == contractor
        and stop.plan.day() <= through
        and line.rate == stop.rate(backdated)
        and state.billed(key.1) == stop.earned(backdated)
    })
}
