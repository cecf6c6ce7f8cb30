// Works out what a contractor is owed.
import time { Date }
import ./money { Amount }
import ./state { State, Unbilled }

// Call this whenever a stop's credit changes.
pub fn update_unbilled(edit state: State, id: Str) {
  stop = state.stop(id)
  hire = stop.plan.hire else return
  key = (hire.contractor, stop.plan.day(), id)
  if stop.credited() == 0 {
    state.unbilled.remove(key)
  } else {
    state.unbilled.put(key, Unbilled {})
  }
}

// The lines that a statement would have now, each with its stop's id.
pub fn lines_due(state: State, contractor: Text, through: Date) -> List<(Text, Amount)> {
  keys = state.unbilled.all().under(contractor).through((contractor, through)).keys()
  keys.map(((_, _, id)) => (id, state.stop(id).earned()))
}

pub fn total(lines: [(Text, Amount)]) -> Amount {
  Amount { liters: lines.sum(line => line.1.liters), cents: lines.sum(line => line.1.cents) }
}

pub fn held(state: State, contractor: Text, through: Date) -> Int {
  var liters = 0
  for row in state.stops.all_by(it => it.held).under(contractor).through((contractor, through)) {
    liters += row.value().held()
  }

  liters
}
