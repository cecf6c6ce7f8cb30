// A tank's estimated level, which falls by its daily use, how a steward's report corrects that use,
// and the tank's place in the queue.
import server/store
import ./amounts { Capacity, Liters, LitersPerDay }

const seconds_per_day = 86_400

// A tank ran dry at `since`, and what it has been brought since then is too little to end its wait.
pub data Wait { since: Moment, brought: Int }

pub data Estimate {
  capacity: Capacity,
  daily_use: LitersPerDay,
  level: Liters,  // at `as_of`
  as_of: Moment,
  dry_since: Moment? = none,  // only if `level` is 0

  // Since the last report: its level plus all that was delivered, how long there was water, and
  // whether the control room has changed the daily use.
  supplied: Int,
  wet_time: Duration = 0s,
  has_new_daily_use: Bool = false,

  wait: Wait? = none,  // at `as_of`
} where level <= capacity

pub Estimate is store.Row { has_new_daily_use as "has_new_rate" }

pub fn Estimate.new(
  capacity: Capacity,
  level: Liters,
  daily_use: LitersPerDay,
  now: Moment,
) -> Estimate {
  require level <= capacity

  Estimate { capacity, daily_use, level, as_of: now, supplied: level }
}

// If the clock has been set back, no time has passed.
fn Estimate.elapsed(self, now: Moment) -> Duration { max(now - @as_of, 0s) }

// What has been used is rounded down, so the room in a tank is never overstated.
pub fn Estimate.level_at(self, now: Moment) -> Liters {
  claim result <= @level
  claim if now <= @as_of { result == @level }
  claim if now > @as_of {
    result == max(@level - @daily_use * (now - @as_of).seconds() / 86_400, 0)
  }

  used = i128(@daily_use) * @elapsed(now).seconds() / seconds_per_day
  if used >= @level { 0 } else { @level - Int(used) }
}

// How long this much water lasts at the tank's rate of use.
pub fn Estimate.lasts(self, liters: Liters) -> Duration {
  claim result == Duration.from_seconds(result.seconds())
  claim (result.seconds() - 1) * @daily_use < liters * 86_400 <= result.seconds() * @daily_use

  Duration.from_seconds((liters * seconds_per_day).ceil_div(@daily_use))
}

// When the tank will run dry, or when it did.
pub fn Estimate.dry_at(self) -> Moment {
  if @level == 0 { @dry_since else @as_of } else { @as_of + @lasts(@level) }
}

// The dry time and the level tell the same story: there's water until that moment, and none after.
pub proof fn runs_dry_on_time(tank: Estimate, now: Moment) {
  require tank.level > 0
  require now < now + 1s  // Times stop in about 18,000 years.

  claim (tank.level_at(now) == 0) == (now >= tank.dry_at())
}

// The tank's place in the queue. The earliest comes first.
pub fn Estimate.queued_at(self) -> Moment { @wait?.since else @dry_at() }

// Whether the tank is still owed its turn, having had less than three hours' water since it ran
// dry.
pub spec fn Estimate.is_owed(self, was: Estimate, added: Int, seen: Int, now: Moment) -> Bool {
  (was.wait is not none or was.level_at(now) == 0)
    and max((was.wait?.brought else 0) + added, seen) * 24 < 3 * @daily_use
}

// A tank that's owed its turn has kept its place, and any other goes by when it runs dry.
spec fn Estimate.has_fair_place(self, was: Estimate, added: Int, seen: Int, now: Moment) -> Bool {
  @queued_at()
    == if @is_owed(was, added, seen, now) { min(was.queued_at(), now) } else { @dry_at() }
}

fn Estimate.wait_at(self, now: Moment) -> Wait? {
  if @wait is none and @level_at(now) > 0 { return none }

  // A wait that began after `now` did so before the clock was set back.
  Wait { since: min(@queued_at(), now), brought: @wait?.brought else 0 }
}

// A wait ends with an eighth of a day's use, whether that was brought or a steward has `seen` it.
fn Estimate.end_wait_if_served(edit self, seen: Liters = 0) {
  if @wait is some(wait) and max(wait.brought, seen) >= @daily_use.ceil_div(8) { @wait = none }
}

// A tank that had run dry by `now` still shows when it did.
spec fn Estimate.keeps_dry_time(self, was: Estimate, now: Moment) -> Bool {
  if was.level_at(now) == 0 { @dry_at() == was.dry_at() }
}

// Moves the estimate on to `now`, with nothing added.
fn Estimate.advance(edit self, now: Moment) {
  (level, dry_at) = (@level_at(now), @dry_at())
  @wait = @wait_at(now)
  @wet_time += min(@elapsed(now), @lasts(@level))
  @dry_since = if level == 0 { dry_at } else { none }
  @level = level
  @as_of = now
}

pub fn Estimate.pour(edit self, liters: Liters, now: Moment) {
  claim @level_at(now) == min((old self).level_at(now) + liters, @capacity)
  claim @capacity == old @capacity and @daily_use == old @daily_use
  claim if liters == 0 { self == old self } else { @has_fair_place(old self, liters, 0, now) }

  if liters == 0 { return }

  @advance(now)
  @level = min(@level + liters, @capacity)
  @dry_since = none
  @supplied += liters
  if edit @wait is some(wait) { wait.brought += liters }
  @end_wait_if_served()
}

pub fn Estimate.set_daily_use(edit self, daily_use: LitersPerDay, now: Moment) {
  claim @keeps_dry_time(old self, now) and @has_fair_place(old self, 0, 0, now)
  claim @daily_use == daily_use and @has_new_daily_use and @capacity == old @capacity
  claim @level_at(now) == (old self).level_at(now)

  @advance(now)
  @daily_use = daily_use
  @has_new_daily_use = true
  @end_wait_if_served()
}

pub fn Estimate.set_capacity(edit self, capacity: Capacity, now: Moment) {
  claim @keeps_dry_time(old self, now)
  claim if @is_owed(old self, 0, 0, now) { @queued_at() == min((old self).queued_at(), now) }
  claim @capacity == capacity and @daily_use == old @daily_use
  claim @level_at(now) == min((old self).level_at(now), capacity)

  @advance(now)
  kept = min(@level, capacity)
  @supplied -= @level - kept  // Water that the tank never held wasn't used.
  @level = kept
  @capacity = capacity
}

// The level that a steward's reading counts as. A tank's last fiftieth lies below its tap.
pub fn Estimate.without_dregs(self, level: Liters) -> Liters {
  claim result == if level <= @capacity / 50 { 0 } else { level }

  if level * 50 <= @capacity { 0 } else { level }
}

// Takes a steward's word for the level, and learns from how much has gone since the last report.
pub fn Estimate.report(edit self, level: Liters, now: Moment) {
  require level <= @capacity

  // Finding a tank dry never makes it seem to last longer, or to have run dry later.
  claim if level == 0 {
    @daily_use >= old @daily_use and @dry_at() <= (old self).dry_at()
  }

  claim @level_at(now) == level and @capacity == old @capacity
  claim @has_fair_place(old self, 0, level, now)
  claim old @daily_use <= 2 * @daily_use and @daily_use <= 2 * old @daily_use

  // A daily use that the control room has set outlasts one report.
  claim not @has_new_daily_use and if old @has_new_daily_use { @daily_use == old @daily_use }

  // A tank that still has water had it all along, whatever was estimated.
  wet_time = @wet_time + if @level > 0 { @elapsed(now) } else { 0s }
  learned = if @has_new_daily_use {
    @daily_use
  } else {
    corrected_use(@daily_use, @supplied - level, wet_time)
  }

  // A dry tank may have been emptied long ago, so it only shows the least that people use.
  daily_use = if level == 0 { max(learned, @daily_use) } else { learned }
  dry_since = if level == 0 { some(min(@dry_at(), now)) } else { none }
  self = Estimate { ..Estimate(@capacity, level, daily_use, now), dry_since, wait: @wait_at(now) }
  @end_wait_if_served(seen: level)
}

// Averages what was seen with one day at the old daily use, so that a report counts for as much as
// the time that it covers. A misread level can at most halve or double the daily use.
fn corrected_use(daily_use: LitersPerDay, used: Int, wet_time: Duration) -> LitersPerDay {
  claim daily_use <= 2 * result and result <= 2 * daily_use

  // Water came from somewhere else, such as rain or a donor, so there's no telling what was used.
  if used < 0 { return daily_use }

  seconds = seconds_per_day + max(wet_time, 0s).seconds()
  average = (i128(daily_use) + used) * seconds_per_day / seconds
  Int(max(min(average, min(2 * daily_use, amounts.max_daily_use)), daily_use.ceil_div(2)))
}
