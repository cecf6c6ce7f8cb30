// A tank's estimate, with the recent events that led to it. A delivery's size is often corrected
// after later reports have come in, so the gauge replays those events. That way a load that never
// arrived leaves no trace in the level or in the rate of use.
import server/store
import ./amounts { Capacity, Liters, LitersPerDay }
import ./estimate { Estimate }

// A gauge remembers a week's events however many there are, and its last few however old they are.
const memory = 168h
const least_events = 24

// What this many reports have followed no longer sets the level.
const max_reports = 200

// A report that comes this soon after another is taken to correct it.
const time_to_correct = 10m

type Change =
  | report(Liters)
  | pour(stop: Text, liters: Liters)
  | daily_use(LitersPerDay)
  | capacity(Capacity)

// A delivery's `at` is the latest that it can have come. One that has an `earliest` is moved back
// to a report that shows its water. That's decided at each replay, since it depends on the figures.
data Event {
  at: Moment,
  change: Change,
  earliest: Moment? = none,

  // Whether this report leaves alone a daily use that the control room has just set, as every new
  // report does. It's false for those that were stored before that rule, so that they replay alike.
  keeps_new_daily_use: Bool = false,
}

Event is store.Row { keeps_new_daily_use as "spares_new_rate" }

pub type Gauge {
  pub readonly estimate: Estimate,
  pub readonly reported_at: Moment? = none,
  before_events: Estimate,
  events: List<Event> = [],

  // The events don't show this, since an answer may correct an old one, or be too late to add one.
  has_answer_since_report: Bool = false,
}

pub Gauge is store.Row

pub fn Gauge.new(first: Estimate) -> Gauge { Gauge { estimate: first, before_events: first } }

fn apply(edit tank: Estimate, event: Event) {
  match event.change {
    :report(level) => {
      if not event.keeps_new_daily_use { tank.has_new_daily_use = false }
      tank.report(level, event.at)
    }
    :pour(_, liters) => tank.pour(liters, event.at)
    :daily_use(daily_use) => tank.set_daily_use(daily_use, event.at)
    :capacity(capacity) => tank.set_capacity(capacity, event.at)
  }
}

// Takes the first event off the queue and applies it, after any deliveries that it shows, so that
// the same water isn't counted twice.
fn apply_first(edit tank: Estimate, edit events: Deque<Event>) {
  first = events.remove(0)
  if first.change is :report(level) { pour_shown(edit tank, edit events, level, first.at) }
  apply(edit tank, first)
}

// A report shows a delivery if it's above the estimate by at least half of that delivery.
fn pour_shown(edit tank: Estimate, edit events: Deque<Event>, level: Liters, reported_at: Moment) {
  last_known = tank.as_of
  events.retain(event => {
    (:pour(_, liters), some(earliest)) = (event.change, event.earliest) else return true
    is_shown = earliest <= reported_at and 0 < liters <= (level - tank.level_at(reported_at)) * 2
    if not is_shown { return true }

    // It's dated halfway through the time in which it could have come.
    since = max(earliest, last_known)
    tank.pour(liters, max(since + (reported_at - since) / 2, tank.as_of))
    false
  })
}

fn may_forget_first(events: Deque<Event>, now: Moment) -> Bool {
  if events.size <= least_events { return false }

  // An event is far ahead of `now` if the clock has been set back.
  (now - events[0].at).abs() > memory
    or events.count(event => event.change is :report(_)) > max_reports
}

fn Gauge.add(edit self, place: Size, take event: Event, now: Moment) {
  @events.insert(place, event)

  var events = Deque.of(@events)
  while may_forget_first(events, now) { apply_first(edit @before_events, edit events) }

  @events = events.into_list()
  @replay()
}

fn Gauge.replay(edit self) {
  var events = Deque.of(@events)
  @estimate = @before_events
  while not events.is_empty() { apply_first(edit @estimate, edit events) }
}

fn Gauge.may_replace_report(self, now: Moment) -> Bool {
  @events.last() is some(last)
    and last.change is :report(_)
    and (now - last.at).abs() <= time_to_correct
    and not @has_answer_since_report
}

pub fn Gauge.report(edit self, level: Liters, now: Moment) {
  require level <= @estimate.capacity

  if @may_replace_report(now) { _ = @events.pop() }
  @reported_at = now
  @has_answer_since_report = false
  change: Change = :report(@estimate.without_dregs(level))
  @add(@events.size, Event { at: now, change, keeps_new_daily_use: true }, now)
}

pub fn Gauge.set_daily_use(edit self, daily_use: LitersPerDay, now: Moment) {
  @add(@events.size, Event { at: now, change: :daily_use(daily_use) }, now)
}

pub fn Gauge.set_capacity(edit self, capacity: Capacity, now: Moment) {
  @add(@events.size, Event { at: now, change: :capacity(capacity) }, now)
}

// The times between which a truck was expected.
pub data Window { first: Moment, last: Moment }

// Records a delivery that has just been heard of. It's taken to have come as late as it could have,
// but before any report that shows its water.
pub fn Gauge.pour(edit self, stop: Str, liters: Liters, window: Window, now: Moment) {
  @has_answer_since_report = true
  latest = min(now, window.last)
  if latest < @before_events.as_of <= now { return }  // It's older than all that's remembered.

  // An event that's after `now` was recorded before the clock was set back.
  place = @events.find_where(event => latest < event.at <= now) else @events.size
  @add(place, Event { at: latest, change: :pour(stop, liters), earliest: window.first }, now)
}

pub fn Gauge.correct_pour(edit self, stop: Str, liters: Liters) {
  @has_answer_since_report = true
  for edit event in @events {
    if event.change is :pour(poured_at, _) and poured_at == stop {
      event.change = :pour(stop, liters)
    }
  }

  @replay()
}
