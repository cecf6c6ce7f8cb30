// The rules about who may issue, pay and void a statement, and what stays as it was issued.
import server/saved_state { Tx }
import /src/state { control_role, State }
import /src/statement { Line, Statement }
import ./changes { is_unchanged }

pub fn only_control_keeps(before: State, after: State, tx: Tx) -> Bool {
  is_untouched =
    is_unchanged(before.statements, after.statements) and is_unchanged(before.lines, after.lines)
  tx.role >= control_role or is_untouched
}

pub fn close_only_once(before: State, after: State) -> Bool {
  after.statements.all_changes(before.statements, (_, was, now) => {
    earlier = was else return now?.status == :issued
    now is some(later) and Statement { ..later, status: :issued } == earlier
  })
}

pub fn keep_their_lines(before: State, after: State) -> Bool {
  after.lines.all_changes(before.lines, ((statement_id, _), was, now) => {
    earlier = was else return not before.statements.has(statement_id)
    now is some(later) and Line { ..later, is_void: earlier.is_void } == earlier
  })
}

pub fn are_numbered_in_order(before: State, after: State) -> Bool {
  after.statements.all_changes(before.statements, (_, was, now) => {
    (none, some(new)) = (was, now) else return true
    new.number == before.statements.count_by(it => it.contractor, new.contractor) + 1
      and after.statements.count_by(it => it.contractor, new.contractor) <= new.number
  })
}

pub fn take_two_people(before: State, after: State, tx: Tx) -> Bool {
  after.statements.all_changes(before.statements, (_, _, now) => {
    statement = now else return true
    match statement.status {
      :issued => statement.issued.person == tx.user_id
      :paid(by, _) => by.person == tx.user_id and statement.issued.person != tx.user_id
      :void(by) => by.person == tx.user_id
    }
  })
}

pub fn not_signed_by_own_driver(before: State, after: State, tx: Tx) -> Bool {
  issued_for_others = after.lines.all_changes(before.lines, ((_, stop), was, _) => {
    was is not none or after.stops.get(stop)?.plan.driver != tx.user_id
  })

  closed_for_others = after.statements.all_changes(before.statements, (id, _, now) => {
    now?.status is not some(:paid(_, _) | :void(_))
      or after.stops_on(id).all(stop => after.stops.get(stop)?.plan.driver != tx.user_id)
  })

  issued_for_others and closed_for_others
}

pub fn only_latest_is_voided(before: State, after: State) -> Bool {
  after.statements.all_changes(before.statements, (id, _, now) => {
    statement = now else return true
    statement.status is not :void(_) or not before.has_later_statement(statement.contractor, id)
  })
}
