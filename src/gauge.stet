// A tank's estimate, with the recent events that led to it. A delivery's size is often corrected
// after later reports have come in, so the gauge replays those events. That way a load that never
// arrived leaves no trace in the level or in the rate of use.
import server/store
import ./amounts { Capacity, Liters, LitersPerDay }
import ./estimate { Estimate }

// Older events can no longer be corrected, by which time they hardly affect the estimate.
const max_events = 24

pub type Change =
  | report(Liters)
  | pour(stop: Text, liters: Liters)
  | daily_use(LitersPerDay)
  | capacity(Capacity)

// A delivery's `at` is the latest that it can have come. One that has an `earliest` is moved back
// to a report that shows its water. That's decided at each replay, since it depends on the figures.
data Event { at: Moment, change: Change, earliest: Moment? = none }

pub type Gauge {
  pub readonly estimate: Estimate,
  pub readonly reported_at: Moment? = none,
  before_events: Estimate,
  events: List<Event> = [],
}

pub Gauge is store.Row

pub fn Gauge.new(first: Estimate) -> Gauge { Gauge { estimate: first, before_events: first } }

fn apply(edit tank: Estimate, event: Event) {
  match event.change {
    :report(level) => tank.report(level, event.at)
    :pour(_, liters) => tank.pour(liters, event.at)
    :daily_use(daily_use) => tank.set_daily_use(daily_use, event.at)
    :capacity(capacity) => tank.set_capacity(capacity, event.at)
  }
}

// Takes the first event off the list and applies it, after any deliveries that it shows, so that
// the same water isn't counted twice.
fn apply_first(edit tank: Estimate, edit events: List<Event>) {
  (first, last_known) = (events.remove(0), tank.as_of)
  events.retain(event => {
    (:pour(_, liters), some(earliest)) = (event.change, event.earliest) else return true
    if first.at < earliest or not shows_water(first, tank, liters) { return true }

    // It's dated halfway through the time in which it could have come.
    since = max(earliest, last_known)
    tank.pour(liters, max(since + (first.at - since) / 2, tank.as_of))
    false
  })

  apply(edit tank, first)
}

// Whether this is a report that's above the estimate by at least half of a delivery.
fn shows_water(event: Event, tank: Estimate, liters: Liters) -> Bool {
  event.change is :report(level) and liters > 0 and (level - tank.level_at(event.at)) * 2 >= liters
}

fn Gauge.replay(edit self) {
  if @events.size > max_events { apply_first(edit @before_events, edit @events) }

  var events = copy @events
  @estimate = @before_events
  while not events.is_empty() { apply_first(edit @estimate, edit events) }
}

pub fn Gauge.record(edit self, take change: Change, now: Moment) {
  require if change is :report(level) { level <= @estimate.capacity }

  if change is :report(_) { @reported_at = now }
  @events.push(Event { at: now, change })
  @replay()
}

// The times between which a truck was expected.
pub data Window { first: Moment, last: Moment }

// Records a delivery that has just been heard of. It's taken to have come as late as it could have,
// but before any report that shows its water.
pub fn Gauge.pour(edit self, stop: Str, liters: Liters, window: Window, now: Moment) {
  latest = min(now, window.last)
  if latest < @before_events.as_of <= now { return }  // It's older than all that's remembered.

  // An event that's after `now` was recorded before the clock was set back.
  place = @events.find_where(event => latest < event.at <= now) else @events.size
  @events.insert(place, Event { at: latest, change: :pour(stop, liters), earliest: window.first })
  @replay()
}

pub fn Gauge.correct_pour(edit self, stop: Str, liters: Liters) {
  for edit event in @events {
    if event.change is :pour(poured_at, _) and poured_at == stop {
      event.change = :pour(stop, liters)
    }
  }

  @replay()
}
