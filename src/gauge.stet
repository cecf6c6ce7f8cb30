// A tank's estimate, with the recent events that led to it. A delivery's size is often corrected
// after later reports have come in, so the gauge replays those events. That way a load that never
// arrived leaves no trace in the level or in the rate of use.
import server/store
import ./amounts { Capacity, Liters, LitersPerDay }
import ./estimate { Estimate }

// Older events can no longer be corrected, by which time they hardly affect the estimate.
const max_events = 24

pub type Change =
  | report(Liters)
  | pour(stop: Text, liters: Liters)
  | daily_use(LitersPerDay)
  | capacity(Capacity)

data Event { at: Moment, change: Change }

pub type Gauge {
  pub readonly estimate: Estimate,
  pub readonly reported_at: Moment? = none,
  before_events: Estimate,
  events: List<Event> = [],
}

pub Gauge is store.Row

pub fn Gauge.new(first: Estimate) -> Gauge { Gauge { estimate: first, before_events: first } }

fn apply(edit tank: Estimate, event: Event) {
  match event.change {
    :report(level) => tank.report(level, event.at)
    :pour(_, liters) => tank.pour(liters, event.at)
    :daily_use(daily_use) => tank.set_daily_use(daily_use, event.at)
    :capacity(capacity) => tank.set_capacity(capacity, event.at)
  }
}

fn Gauge.replay(edit self) {
  if @events.size > max_events { apply(edit @before_events, @events.remove(0)) }

  @estimate = @before_events
  for event in @events { apply(edit @estimate, event) }
}

pub fn Gauge.record(edit self, take change: Change, now: Moment) {
  require if change is :report(level) { level <= @estimate.capacity }

  if change is :report(_) { @reported_at = now }
  @events.push(Event { at: now, change })
  @replay()
}

// Records a delivery that's only heard of some time after it was made. A report since then has
// already seen its water, so it mustn't be added on top.
pub fn Gauge.pour_late(edit self, stop: Str, liters: Liters, at: Moment) {
  if at < @before_events.as_of { return }

  place = @events.find_where(event => event.at > at) else @events.size
  @events.insert(place, Event { at, change: :pour(stop, liters) })
  @replay()
}

pub fn Gauge.correct_pour(edit self, stop: Str, liters: Liters) {
  for edit event in @events {
    if event.change is :pour(poured_at, _) and poured_at == stop {
      event.change = :pour(stop, liters)
    }
  }

  @replay()
}
