// A tank's estimate, with the recent events that led to it. A delivery's size is often corrected
// after later reports have come in, so the gauge replays those events. That way a load that never
// arrived leaves no trace in the level or in the rate of use.
import server/store
import ./amounts { Capacity, Liters, LitersPerDay }
import ./estimate { Estimate }

// Older events can no longer be corrected, by which time they hardly affect the estimate.
const max_events = 24

pub type Change =
  | report(Liters)
  | pour(stop: Text, liters: Liters)
  | daily_use(LitersPerDay)
  | capacity(Capacity)

data Event { at: Moment, change: Change }

pub type Gauge {
  pub readonly estimate: Estimate,
  pub readonly reported_at: Moment? = none,
  before_events: Estimate,
  events: List<Event> = [],
}

pub Gauge is store.Row

pub fn Gauge.new(first: Estimate) -> Gauge { Gauge { estimate: first, before_events: first } }

fn apply(edit tank: Estimate, event: Event) {
  match event.change {
    :report(level) => tank.report(level, event.at)
    :pour(_, liters) => tank.pour(liters, event.at)
    :daily_use(daily_use) => tank.set_daily_use(daily_use, event.at)
    :capacity(capacity) => tank.set_capacity(capacity, event.at)
  }
}

fn Gauge.replay(edit self) {
  if @events.size > max_events { apply(edit @before_events, @events.remove(0)) }

  @estimate = @before_events
  for event in @events { apply(edit @estimate, event) }
}

pub fn Gauge.record(edit self, take change: Change, now: Moment) {
  require if change is :report(level) { level <= @estimate.capacity }

  if change is :report(_) { @reported_at = now }
  @events.push(Event { at: now, change })
  @replay()
}

// The times between which a truck was expected.
pub data Window { first: Moment, last: Moment }

// Records a delivery that has just been heard of. It's taken to have come as late as it could have,
// but before any report that shows its water, so that the same water isn't counted twice.
pub fn Gauge.pour(edit self, stop: Str, liters: Liters, window: Window, now: Moment) {
  latest = min(now, window.last)
  if latest < @before_events.as_of <= now { return }  // It's older than all that's remembered.

  (place, at) = @place_for(liters, Window { ..window, last: latest }, now)
  @events.insert(place, Event { at, change: :pour(stop, liters) })
  @replay()
}

// Returns where among the events a delivery belongs, and its time.
fn Gauge.place_for(self, liters: Liters, window: Window, now: Moment) -> (Size, Moment) {
  var tank = @before_events
  for place, event in @events {
    // An event that's after `now` was recorded before the clock was set back.
    if window.last < event.at <= now { return (place, window.last) }

    if event.at >= window.first and shows_water(event, tank, liters) {
      earliest = max(window.first, tank.as_of)
      return (place, earliest + (event.at - earliest) / 2)
    }

    apply(edit tank, event)
  }

  (@events.size, window.last)
}

// Whether this is a report that's above the estimate by at least half of a delivery.
fn shows_water(event: Event, tank: Estimate, liters: Liters) -> Bool {
  event.change is :report(level) and liters > 0 and (level - tank.level_at(event.at)) * 2 >= liters
}

pub fn Gauge.correct_pour(edit self, stop: Str, liters: Liters) {
  for edit event in @events {
    if event.change is :pour(poured_at, _) and poured_at == stop {
      event.change = :pour(stop, liters)
    }
  }

  @replay()
}
