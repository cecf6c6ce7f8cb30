// Choosing a round's stops, and how much to drop at each.
import ./amounts { Capacity, Liters, Load, People }
import ./roads { Road, TruckSize }
import ./sharing { Need }

pub const max_stops = 4

// A chosen stop gets at least this much, if it has the room and the load lasts.
const least_drop = 100

// A tank as the planner sees it. Only a clinic has a reserve. `dry_at` counts `on_the_way`.
pub data Outlook {
  road: Road,
  people: People,
  capacity: Capacity,
  reserve: Liters,
  level: Liters,
  on_the_way: Liters,
  dry_at: Moment,
} where reserve <= capacity

// `tank` is a position in the list that was given to `plan`.
pub data Drop { tank: Size, liters: Liters }

pub fn Outlook.room(self) -> Liters { max(@capacity - @level - @on_the_way, 0) }
fn Outlook.shortfall(self) -> Liters { max(@reserve - @level - @on_the_way, 0) }

// A tank that's over nine tenths full isn't worth a stop.
fn Outlook.wants_water(self) -> Bool { @shortfall() > 0 or @room() * 10 >= @capacity }

// The lowest comes first.
fn Outlook.rank(self) -> (Bool, Moment, Int) { (@shortfall() == 0, @dry_at, -@people) }

// ## The rules, in terms that the code doesn't use

spec fn expected(tank: Outlook) -> Int { tank.level + tank.on_the_way }
spec fn is_short(tank: Outlook) -> Bool { expected(tank) < tank.reserve }

spec fn is_waiting(tank: Outlook, size: TruckSize) -> Bool {
  roads.can_use(size, tank.road) and (is_short(tank) or expected(tank) * 10 <= tank.capacity * 9)
}

spec fn comes_before(a: Outlook, b: Outlook) -> Bool {
  if is_short(a) == is_short(b) { a.dry_at < b.dry_at } else { is_short(a) }
}

// ## Planning

// Returns a round's drops, the most urgent first.
pub fn plan(size: TruckSize, load: Load, tanks: [Outlook]) -> List<Drop> {
  claim result.size <= max_stops and result.sum(drop => drop.liters) <= load
  claim every drop in result {
    drop.tank < tanks.size
      and drop.liters > 0
      and expected(tanks[drop.tank]) + drop.liters <= tanks[drop.tank].capacity
      and roads.can_use(size, tanks[drop.tank].road)
  }

  // The stops are different tanks, in order of urgency.
  claim every j in 0..result.size {
    every i in 0..j {
      result[i].tank != result[j].tank
        and not comes_before(tanks[result[j].tank], tanks[result[i].tank])
    }
  }

  // No tank is passed over for a less urgent one, and no driver is turned away while one waits.
  claim every at in 0..tanks.size {
    if is_waiting(tanks[at], size) and every drop in result { drop.tank != at } {
      result.size > 0 and every drop in result { not comes_before(tanks[at], tanks[drop.tank]) }
    }
  }

  // A clinic on the round is left below its reserve only if all the water goes to such clinics.
  claim every drop in result {
    if expected(tanks[drop.tank]) + drop.liters < tanks[drop.tank].reserve {
      every other in result {
        expected(tanks[other.tank]) + other.liters <= tanks[other.tank].reserve
      }
    }
  }

  // Beyond the least drop, a street tank gets no liter that would have gone to people with less.
  claim every drop in result {
    every other in result {
      (a, b) = (tanks[drop.tank], tanks[other.tank])
      if a.reserve == 0 and drop.liters > least_drop and expected(b) + other.liters < b.capacity {
        (expected(a) + drop.liters - 1) * b.people <= (expected(b) + other.liters) * a.people
      }
    }
  }

  // The whole load is used, unless every stop is filled to the brim.
  claim result.sum(drop => drop.liters) == load or every drop in result {
    expected(tanks[drop.tank]) + drop.liters == tanks[drop.tank].capacity
  }

  chosen = most_urgent(size, tanks)
  shares = share_out(load, chosen.map(at => tanks[at]))
  var drops = List<Drop>()
  for place, liters in shares {
    if liters == 0 { break }
    drops.push(Drop { tank: chosen[place], liters })
  }

  drops
}

// Returns the positions of the first few tanks in the queue, of those that this truck can reach.
fn most_urgent(size: TruckSize, tanks: [Outlook]) -> List<Size> {
  claim result.size <= max_stops
  claim every at in result { at < tanks.size and is_waiting(tanks[at], size) }
  claim every j in 0..result.size {
    every i in 0..j {
      result[i] != result[j] and not comes_before(tanks[result[j]], tanks[result[i]])
    }
  }

  claim every at in 0..tanks.size {
    if is_waiting(tanks[at], size) and not result.has(at) {
      result.size == max_stops
        and every chosen in result { not comes_before(tanks[at], tanks[chosen]) }
    }
  }

  var chosen = List<Size>()
  while chosen.size < max_stops { chosen.push(next_in_queue(size, tanks, chosen) else break) }

  chosen
}

fn next_in_queue(size: TruckSize, tanks: [Outlook], chosen: [Size]) -> Size? {
  claim if result is some(at) {
    at < tanks.size and is_waiting(tanks[at], size) and not chosen.has(at)
  }

  claim every other in 0..tanks.size {
    if is_waiting(tanks[other], size) and not chosen.has(other) {
      result is some(at) and not comes_before(tanks[other], tanks[at])
    }
  }

  var next: Size? = none
  for at, tank in tanks {
    if not roads.can_use(size, tank.road) or not tank.wants_water() or chosen.has(at) { continue }
    if next is some(best) and tanks[best].rank() <= tank.rank() { continue }
    next = at
  }

  next
}

// Reserves are made up first. If the load is too small for that, the clinics share all of it.
fn share_out(load: Load, stops: [Outlook]) -> List<Liters> {
  covers_reserves = stops.sum(stop => stop.shortfall()) <= load
  sharing.divide(load, stops.map(stop => need_of(stop, covers_reserves)))
}

fn need_of(tank: Outlook, covers_reserves: Bool) -> Need {
  (people, shortfall, room) = (tank.people, tank.shortfall(), tank.room())
  holds = tank.capacity - room
  if not covers_reserves {
    return Need { people, has: holds, least: min(shortfall, least_drop), most: shortfall }
  }

  // A reserve is for emergencies, so it doesn't count as water that the clinic's people have.
  least = if shortfall > 0 { shortfall } else { min(room, least_drop) }
  Need { people, has: holds - tank.reserve, least, most: room }
}
