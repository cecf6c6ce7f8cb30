// The rules about statements' lines. Together, they have every credited liter billed once.
import /src/money
import /src/state { State }
import /src/statement { Statement }

pub fn are_marked_when_due(before: State, after: State) -> Bool {
  for_stops = after.stops.all_changes(before.stops, (id, _, _) => is_marked_if_unbilled(after, id))
  for_lines = after.lines.all_changes(before.lines, ((_, stop), _, _) => {
    is_marked_if_unbilled(after, stop)
  })

  for_rates = after.backdated.all_changes(before.backdated, (stop, _, _) => {
    is_marked_if_unbilled(after, stop)
  })

  for_marks = after.unbilled.all_changes(before.unbilled, ((contractor, day, stop), _, _) => {
    plan = after.stop(stop).plan
    plan.hire?.contractor == contractor and plan.day() == day and is_marked_if_unbilled(after, stop)
  })

  for_stops and for_lines and for_rates and for_marks
}

fn is_marked_if_unbilled(state: State, id: Str) -> Bool {
  stop = state.stops.get(id) else return true
  hire = stop.plan.hire else return true
  state.unbilled.has((hire.contractor, stop.plan.day(), id))
    == (stop.earned(state.backdated.get(id)) != state.billed(id))
}

pub fn bill_all_that_is_due(before: State, after: State) -> Bool {
  after.statements.all_changes(before.statements, (id, was, now) => {
    (none, some(new)) = (was, now) else return true
    is_billed_in_full(after, id, new)
  })
}

fn is_billed_in_full(state: State, id: Str, statement: Statement) -> Bool {
  Statement { contractor, through, total, line_count, .. } = statement
  lines = state.lines.all().under(id).to_list()
  lines.size == line_count
    and money.total(lines.map(((_, line)) => line.amount)) == total
    and state.unbilled.all().under(contractor).through((contractor, through)).count() == 0
    and lines.all((((_, stop_id), line)) => {
      (stop, backdated) = (state.stop(stop_id), state.backdated.get(stop_id))
      stop.plan.hire?.contractor == contractor
        and stop.plan.day() <= through
        and line.rate == stop.rate(backdated)
        and state.billed(stop_id) == stop.earned(backdated)
    })
}

pub fn are_voided_with_statement(before: State, after: State) -> Bool {
  follows_statement = after.lines.all_changes(before.lines, ((id, _), _, now) => {
    after.statements.get(id) is some(statement) and now?.is_void == (statement.status is :void(_))
  })

  voided_whole = after.statements.all_changes(before.statements, (id, _, now) => {
    now?.status is not some(:void(_))
      or after.lines.all().under(id).values().all(line => line.is_void)
  })

  follows_statement and voided_whole
}
