// The rules about who may issue, pay and void a statement, and what stays as it was issued.
import server/saved_state { Tx }
import /src/state { control_role, State }
import /src/statement { Line, Statement }
import ./changes { is_unchanged }

pub fn only_control_keeps(before: State, after: State, edit tx: Tx) {
  is_untouched =
    is_unchanged(before.statements, after.statements) and is_unchanged(before.lines, after.lines)
  kept =
    tx.keeps_rule("only the control room keeps statements", tx.role >= control_role or is_untouched)
  proved require kept
}

pub fn close_only_once(before: State, after: State, edit tx: Tx) {
  is_closed_once = after.statements.all_changes(before.statements, (_, was, now) => {
    earlier = was else return now?.status == :issued
    now is some(later) and Statement { ..later, status: :issued } == earlier
  })

  kept = tx.keeps_rule("a statement only changes by being paid or voided, once", is_closed_once)
  proved require kept
}

pub fn keep_their_lines(before: State, after: State, edit tx: Tx) {
  same_lines = after.lines.all_changes(before.lines, ((statement_id, _), was, now) => {
    earlier = was else return not before.statements.has(statement_id)
    now is some(later) and Line { ..later, is_void: earlier.is_void } == earlier
  })

  kept = tx.keeps_rule("a statement's lines never change", same_lines)
  proved require kept
}

pub fn are_numbered_in_order(before: State, after: State, edit tx: Tx) {
  in_sequence = after.statements.all_changes(before.statements, (_, was, now) => {
    (none, some(new)) = (was, now) else return true
    new.number == before.statements.count_by(it => it.contractor, new.contractor) + 1
      and after.statements.count_by(it => it.contractor, new.contractor) <= new.number
  })

  kept = tx.keeps_rule("a contractor's statements are numbered from 1", in_sequence)
  proved require kept
}

pub fn take_two_people(before: State, after: State, edit tx: Tx) {
  takes_two = after.statements.all_changes(before.statements, (_, _, now) => {
    statement = now else return true
    match statement.status {
      :issued => statement.issued.person == tx.user_id
      :paid(by, _) => by.person == tx.user_id and statement.issued.person != tx.user_id
      :void(by) => by.person == tx.user_id
    }
  })

  kept = tx.keeps_rule("a statement is signed in person, and not paid by its issuer", takes_two)
  proved require kept
}

pub fn not_signed_by_own_driver(before: State, after: State, edit tx: Tx) {
  issued_for_others = after.lines.all_changes(before.lines, ((_, stop), was, _) => {
    was is not none or after.stops.get(stop)?.plan.driver != tx.user_id
  })

  closed_for_others = after.statements.all_changes(before.statements, (id, _, now) => {
    now?.status is not some(:paid(_, _) | :void(_))
      or after.stops_on(id).all(stop => after.stops.get(stop)?.plan.driver != tx.user_id)
  })

  is_impartial = issued_for_others and closed_for_others
  kept = tx.keeps_rule("nobody issues, pays or voids for their own driving", is_impartial)
  proved require kept
}

pub fn only_latest_is_voided(before: State, after: State, edit tx: Tx) {
  voids_latest = after.statements.all_changes(before.statements, (id, _, now) => {
    statement = now else return true
    statement.status is not :void(_) or not before.has_later_statement(statement.contractor, id)
  })

  kept = tx.keeps_rule("only the latest statement is voided", voids_latest)
  proved require kept
}
