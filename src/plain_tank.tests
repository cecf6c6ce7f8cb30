// A slow model of a tank's estimate, written from README.md and NOTES.md. It forgets nothing, works
// everything out afresh for each question, and shares no code with the program.

pub type Fact =
  | level(Int)
  | daily_use(Int)
  | capacity(Int)
  | delivery(stop: Text, planned_at: Moment, liters: Int)

data Dated { at: Moment, fact: Fact }

// A tank just after something has happened to it.
pub data Snapshot {
  at: Moment,
  capacity: Int,
  daily_use: Int,
  level: Int,
  ran_dry: Moment? = none,
  supplied: Int,  // the last report's level, and what has come since
  wet_time: Duration = 0s,
  turn: Moment? = none,  // when it ran dry, if it hasn't had enough water since
  brought: Int = 0,      // since then
}

pub fn Snapshot.level_at(self, now: Moment) -> Int {
  max(@level - (now - @at).seconds() * @daily_use / 86_400, 0)
}

pub fn Snapshot.dry_at(self) -> Moment {
  @ran_dry else (@at + (@level * 86_400).ceil_div(@daily_use) * 1s)
}

pub fn Snapshot.queued_at(self) -> Moment { @turn else @dry_at() }

// A tank's wait is over once it's been brought an eighth of a day's use, or is seen to hold that.
fn Snapshot.served(self, seen: Int = 0) -> Snapshot {
  is_over = @turn is none or max(@brought, seen) >= @daily_use.ceil_div(8)
  if is_over { Snapshot { ..self, turn: none, brought: 0 } } else { self }
}

fn Snapshot.later(self, now: Moment) -> Snapshot {
  Snapshot {
    ..self,
    at: now,
    level: @level_at(now),
    ran_dry: if @level_at(now) == 0 { @dry_at() } else { none },
    wet_time: @wet_time + max(min(now, @dry_at()) - @at, 0s),
    turn: if @level_at(now) == 0 { @queued_at() } else { @turn },
  }
}

pub fn Snapshot.topped_up(self, liters: Int, now: Moment) -> Snapshot {
  if liters == 0 { return self }

  level = min(@level_at(now) + liters, @capacity)
  (supplied, brought) = (@supplied + liters, @brought + liters)
  Snapshot { ..@later(now), level, ran_dry: none, supplied, brought }.served()
}

fn Snapshot.seen_at(self, level: Int, now: Moment, keeps_daily_use: Bool) -> Snapshot {
  wet_time = @wet_time + if @level > 0 { now - @at } else { 0s }
  average = (@daily_use + @supplied - level) * 86_400 / (24h + wet_time).seconds()
  lowest = if level == 0 { @daily_use } else { @daily_use.ceil_div(2) }
  Snapshot {
    at: now,
    capacity: @capacity,
    daily_use: if keeps_daily_use or level > @supplied {
      @daily_use
    } else {
      average.clamp(lowest, 2 * @daily_use)
    },
    level,
    ran_dry: if level == 0 { min(@dry_at(), now) } else { none },
    supplied: level,
    turn: @later(now).turn,
    brought: @brought,
  }.served(level)
}

pub data PlainTank { first: Snapshot, facts: List<Dated> = [], last_heard: Dated? = none }

pub fn PlainTank.new(capacity: Int, level: Int, daily_use: Int, now: Moment) -> PlainTank {
  PlainTank { first: Snapshot { at: now, capacity, daily_use, level, supplied: level } }
}

// A delivery is dated to its first answer or to when it lapsed, and has its latest figure. A level
// replaces one that was the last thing heard, within ten minutes.
pub fn PlainTank.hear(edit self, take fact: Fact, now: Moment) {
  if fact is :level(_)
      and @last_heard is some(last)
      and last.fact is :level(_)
      and now <= last.at + 10m {
    _ = @facts.pop()
  }

  @last_heard = Dated { at: now, fact }
  :delivery(stop, planned_at, _) = fact else return @facts.push(Dated { at: now, fact })
  match @facts.find_where(known => known.fact is :delivery(other, _, _) and other == stop) {
    some(place) => @facts[place].fact = fact
    none => @facts.push(Dated { at: min(now, planned_at + 12h), fact })
  }
}

pub fn PlainTank.latest(self) -> Snapshot {
  facts = @facts.sorted_by(dated => dated.at)
  var tank = @first, counted = Set<Text>()
  for place, dated in facts {
    now = dated.at
    match dated.fact {
      :daily_use(daily_use) => tank = Snapshot { ..tank.later(now), daily_use }.served()
      :capacity(capacity) => {
        lost = max(tank.level_at(now) - capacity, 0)
        level = tank.level_at(now) - lost
        tank = Snapshot { ..tank.later(now), capacity, level, supplied: tank.supplied - lost }
      }
      :delivery(stop, _, liters) => if not counted.has(stop) { tank = tank.topped_up(liters, now) }
      :level(seen) => {
        level = if seen <= tank.capacity / 50 { 0 } else { seen }
        last_known = tank.at
        for later in facts[place..] {
          :delivery(stop, planned_at, liters) = later.fact else continue
          is_shown = planned_at <= now and 0 < liters <= 2 * (level - tank.level_at(now))
          if is_shown and not counted.has(stop) {
            since = max(planned_at, last_known)
            tank = tank.topped_up(liters, max(since + (now - since) / 2, tank.at))
            counted.add(stop)
          }
        }

        last_word = facts[..place].last_where(known => known.fact is :level(_) | :daily_use(_))
        tank = tank.seen_at(level, now, keeps_daily_use: last_word?.fact is some(:daily_use(_)))
      }
    }
  }

  tank
}
