// Works out what a contractor is owed, and keeps their statements.
import error
import time { Date }
import server/saved_state { Tx }
import ./access
import ./money { Amount, Rate }
import ./names { Reference }
import ./state { LineKey, State, Unbilled }
import ./statement { Line, Signature, Statement }

// Call this whenever a stop's credit or rate changes, or what's billed for it.
pub fn update_unbilled(edit state: State, id: Str) {
  stop = state.stop(id)
  hire = stop.plan.hire else return
  key = (hire.contractor, stop.plan.day(), id)
  if state.earned(id, stop) == state.billed(id) {
    state.unbilled.remove(key)
  } else {
    state.unbilled.put(key, Unbilled {})
  }
}

spec fn is_covered(state: State, id: Text, contractor: Text, since: Date) -> Bool {
  state.stops.row(id) is some(stop)
    and stop.plan.hire?.contractor == contractor
    and stop.plan.day().day_number() >= since.day_number()
}

// Gives this rate to each of a contractor's stops that was planned on that day or later. Where one
// is already billed, the next statement has the difference.
pub fn backdate(edit state: State, contractor: Text, rate: Rate, since: Date) {
  claim every id: Text {
    state.backdated.row(id)
      == if is_covered(old state, id, contractor, since) {
        some(rate)
      } else {
        (old state).backdated.row(id)
      }
  }

  // No liters move, and no statement is rewritten.
  claim identical(state, State {
    ..old state,
    backdated: state.backdated,
    unbilled: state.unbilled,
  })

  first = (contractor, since.day_number())
  ids = state.stops.all_by(it => it.hired).under(contractor).from(first).keys()
  prove every id in ids { is_covered(state, id, contractor, since) }
  prove every id: Text {
    if state.stops.row(id) is some(stop)
        and stop.plan.hire?.contractor == contractor
        and stop.plan.day().day_number() >= since.day_number() {
      ids.has(id)
    }
  }

  for done, id in ids {
    invariant every other: Text {
      state.backdated.row(other)
        == if ids[..done].has(other) { some(rate) } else { (old state).backdated.row(other) }
    }

    state.backdated.put(id, rate)
    update_unbilled(edit state, id)
  }
}

// What a stop has earned, less what's already billed for it.
pub data DueLine { stop: Text, amount: Amount }

// The lines that a statement would have now.
pub fn lines_due(state: State, contractor: Text, through: Date) -> List<DueLine> {
  claim every line in result {
    state.stops.row(line.stop) is some(stop)
      and state.billed(line.stop).liters + line.amount.liters
        == stop.earned(state.backdated.row(line.stop)).liters
      and state.billed(line.stop).cents + line.amount.cents
        == stop.earned(state.backdated.row(line.stop)).cents
  }

  keys = state.unbilled.all().under(contractor).through((contractor, through)).keys()
  keys.map(((_, _, id)) => {
    DueLine { stop: id, amount: state.earned(id, state.stop(id)).minus(state.billed(id)) }
  })
}

pub fn held(state: State, contractor: Text, through: Date) -> Int {
  var liters = 0
  for row in state.stops.all_by(it => it.held).under(contractor).through((contractor, through)) {
    liters += row.value().held()
  }

  liters
}

fn signature(tx: Tx) -> Signature { Signature { person: tx.user_id, at: tx.now } }

// Returns the new statement's id.
pub fn issue(edit state: State, edit tx: Tx, contractor: Text, through: Date) -> Text {
  lines = lines_due(state, contractor, through)
  if lines.is_empty() {
    fail error.conflict("There's nothing to bill.", code: "nothing_to_bill")
  }

  access.check_drove_none(state, tx, lines.map(line => line.stop))

  id = tx.new_id()
  number = state.statements.count_by(it => it.contractor, contractor) + 1
  state.statements.insert(id, Statement {
    contractor,
    number,
    through,
    total: money.total(lines.map(line => line.amount)),
    line_count: lines.size,
    issued: signature(tx),
    status: :issued,
  })

  for DueLine { stop, amount } in lines {
    state.lines.insert((id, stop), Line { amount, is_void: false, rate: state.rate_of(stop) })
    update_unbilled(edit state, stop)
  }

  id
}

// Returns a statement that's still waiting to be paid or voided, and refuses any other.
pub fn waiting_statement(state: State, id: Str) -> Statement {
  claim succeeds == (state.statements.row(id) is some(found) and found.status is :issued)
  claim if succeeds {
    state.statements.row(id) == result and result.status is :issued
  }

  statement = error.found(state.statements.get(id))
  if statement.status is not :issued {
    fail error.conflict("That statement is already paid or void.", code: "not_issued")
  }

  statement
}

// `statement` is what `waiting_statement` returned for this id.
pub fn pay(edit state: State, tx: Tx, id: Str, statement: Statement, reference: Reference) {
  proved require state.statements.row(id) == statement and statement.status is :issued

  // Anyone else may pay a statement that's waiting, whatever its total.
  claim succeeds
    == (statement.issued.person != tx.user_id and every stop: Text {
      if state.lines.row((id, stop)) is not none {
        state.stops.row(stop)?.plan.driver != tx.user_id
      }
    })

  access.check_may_pay(state, tx, id, statement)
  state.statements.put(id, Statement { ..statement, status: :paid(signature(tx), reference) })
}

// A later statement's lines build on this one's, so it has to be voided first.
pub fn void(edit state: State, tx: Tx, id: Str) {
  claim succeeds
    == ((old state).statements.row(id) is some(was)
      and was.status is :issued
      and every later: Text {
        if later > id and (old state).statements.row(later) is some(other) {
          other.contractor != was.contractor or other.status is :void(_)
        }
      }
      and every stop: Text {
        if (old state).lines.row((id, stop)) is not none {
          (old state).stops.row(stop)?.plan.driver != tx.user_id
        }
      })

  statement = waiting_statement(state, id)
  if state.has_later_statement(statement.contractor, id) {
    fail error.conflict("Only the latest statement can be voided.", code: "not_latest")
  }

  access.check_drove_none(state, tx, state.stops_on(id))
  state.statements.put(id, Statement { ..statement, status: :void(signature(tx)) })
  for (key, line) in state.lines.all().under(id).to_list() {
    invariant every other: LineKey {
      (state.lines.row(other) is none) == ((old state).lines.row(other) is none)
    }

    (_, stop) = key
    state.lines.put(key, Line { ..line, is_void: true })
    update_unbilled(edit state, stop)
  }
}
