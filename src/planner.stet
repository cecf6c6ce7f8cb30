// Choosing a round's stops, and how much to drop at each.
import ./amounts { Capacity, Liters, Load, People }
import ./roads { Road, TruckSize }
import ./sharing { Need }

pub const max_stops = 4

// A chosen stop gets at least this much, if it has the room and the load lasts.
const least_drop = 100

// A tank as the planner sees it. Only a clinic has a reserve. `queued_at` counts `on_the_way`.
pub data Outlook {
  road: Road,
  people: People,
  capacity: Capacity,
  reserve: Liters,
  level: Liters,
  on_the_way: Liters,
  queued_at: Moment,
} where reserve <= amounts.max_reserve(capacity)

// `tank` is a position in the list that was given to `plan`.
pub data Drop { tank: Size, liters: Liters }

pub fn Outlook.room(self) -> Liters { max(@capacity - @level - @on_the_way, 0) }
fn Outlook.shortfall(self) -> Liters { max(@reserve - @level - @on_the_way, 0) }

// A tank that's over nine tenths full isn't worth a stop.
fn Outlook.wants_water(self) -> Bool { @room() * 10 >= @capacity }

// The lowest comes first.
fn Outlook.rank(self) -> (Bool, Moment, Int) { (@shortfall() == 0, @queued_at, -@people) }

// ## The rules, in terms that the code doesn't use

spec fn expected(tank: Outlook) -> Int { tank.level + tank.on_the_way }
spec fn is_short(tank: Outlook) -> Bool { expected(tank) < tank.reserve }

// Whether the truck can reach this tank, and it's at least a tenth empty.
spec fn is_waiting(tank: Outlook, size: TruckSize) -> Bool {
  roads.can_use(size, tank.road) and expected(tank) * 10 <= tank.capacity * 9
}

// The limit on a reserve means that no clinic below its own is too full for a stop.
pub proof fn short_clinic_is_waiting(tank: Outlook, size: TruckSize) {
  claim if is_short(tank) and roads.can_use(size, tank.road) { is_waiting(tank, size) }
}

spec fn comes_before(a: Outlook, b: Outlook) -> Bool {
  if is_short(a) != is_short(b) { return is_short(a) }
  if a.queued_at == b.queued_at { a.people > b.people } else { a.queued_at < b.queued_at }
}

// What a stop is owed before the rest of a load is evened out.
spec fn first_share(tank: Outlook) -> Int {
  if is_short(tank) {
    tank.reserve - expected(tank)
  } else {
    min(tank.capacity - expected(tank), 100)
  }
}

// Whether `b`, which gets `for_b` liters on a round, has no complaint about `a`'s getting `for_a`.
spec fn is_fair(a: Outlook, for_a: Int, b: Outlook, for_b: Int) -> Bool {
  (a_has, b_has) = (expected(a) + for_a, expected(b) + for_b)
  is_extra = for_a > first_share(a)
  b_has_room = b_has < b.capacity

  // A clinic is left below its reserve only if all the water goes to such reserves. Beyond its
  // first 100 liters, none then gets a liter that would have gone to people with less.
  reserves_first = if b_has < b.reserve {
    a_has <= a.reserve and (for_a <= 100 or (a_has - 1) * b.people <= b_has * a.people)
  }

  // Nobody gets extra until every stop has had its first share.
  shares_first = if is_extra { for_b >= first_share(b) }

  // No extra liter would have gone to people with less, apart from any reserve.
  evened_out = if is_extra and b_has_room {
    (a_has - a.reserve - 1) * b.people <= (b_has - b.reserve) * a.people
  }

  reserves_first and shares_first and evened_out
}

// ## Planning

// Returns a round's drops, the most urgent first.
pub fn plan(size: TruckSize, load: Load, tanks: [Outlook]) -> List<Drop> {
  claim result.size <= 4 and result.sum(drop => drop.liters) <= load
  claim every drop in result {
    drop.tank < tanks.size
      and drop.liters > 0
      and expected(tanks[drop.tank]) + drop.liters <= tanks[drop.tank].capacity
      and roads.can_use(size, tanks[drop.tank].road)
  }

  // The stops are different tanks that need water, in order of urgency.
  claim every drop in result { is_waiting(tanks[drop.tank], size) }
  claim every j in 0..result.size {
    every i in 0..j {
      result[i].tank != result[j].tank
        and not comes_before(tanks[result[j].tank], tanks[result[i].tank])
    }
  }

  // No tank is passed over for a less urgent one, and no driver is turned away while one waits.
  claim every at in 0..tanks.size {
    if is_waiting(tanks[at], size) and every drop in result { drop.tank != at } {
      result.size > 0 and every drop in result { not comes_before(tanks[at], tanks[drop.tank]) }
    }
  }

  // A round with a stop to spare leaves a tank waiting only if the whole load is owed to those
  // ahead of it. If it's a clinic below its reserve, that means that none of them got over 100
  // liters.
  claim every at in 0..tanks.size {
    if result.size < 4
        and is_waiting(tanks[at], size)
        and every drop in result { drop.tank != at } {
      result.sum(drop => drop.liters) == load and every drop in result {
        drop.liters <= if is_short(tanks[at]) { 100 } else { first_share(tanks[drop.tank]) }
      }
    }
  }

  claim every drop in result {
    every other in result {
      is_fair(tanks[drop.tank], drop.liters, tanks[other.tank], other.liters)
    }
  }

  // The whole load is used, unless every stop is filled to the brim.
  claim result.sum(drop => drop.liters) == load or every drop in result {
    expected(tanks[drop.tank]) + drop.liters == tanks[drop.tank].capacity
  }

  chosen = most_urgent(size, tanks)
  shares = share_out(load, chosen.map(at => tanks[at]))
  var drops = List<Drop>()
  for place, liters in shares {
    if liters == 0 { break }
    drops.push(Drop { tank: chosen[place], liters })
  }

  drops
}

// Returns the positions of the first few tanks in the queue, of those that this truck can reach.
fn most_urgent(size: TruckSize, tanks: [Outlook]) -> List<Size> {
  claim result.size <= max_stops
  claim every at in result { at < tanks.size and is_waiting(tanks[at], size) }
  claim every j in 0..result.size {
    every i in 0..j {
      result[i] != result[j] and not comes_before(tanks[result[j]], tanks[result[i]])
    }
  }

  claim every at in 0..tanks.size {
    if is_waiting(tanks[at], size) and not result.has(at) {
      result.size == max_stops
        and every chosen in result { not comes_before(tanks[at], tanks[chosen]) }
    }
  }

  var chosen = List<Size>()
  while chosen.size < max_stops { chosen.push(next_in_queue(size, tanks, chosen) else break) }

  chosen
}

fn next_in_queue(size: TruckSize, tanks: [Outlook], chosen: [Size]) -> Size? {
  claim if result is some(at) {
    at < tanks.size and is_waiting(tanks[at], size) and not chosen.has(at)
  }

  claim every other in 0..tanks.size {
    if is_waiting(tanks[other], size) and not chosen.has(other) {
      result is some(at) and not comes_before(tanks[other], tanks[at])
    }
  }

  var next: Size? = none
  for at, tank in tanks {
    if not roads.can_use(size, tank.road) or not tank.wants_water() or chosen.has(at) { continue }
    if next is some(best) and tanks[best].rank() <= tank.rank() { continue }
    next = at
  }

  next
}

// Reserves are made up first. If the load is too small for that, the clinics share all of it.
fn share_out(load: Load, stops: [Outlook]) -> List<Liters> {
  proved require every j in 0..stops.size {
    every i in 0..j { stops[i].shortfall() > 0 or stops[j].shortfall() == 0 }
  }

  proved require every stop in stops { stop.room() > 0 }
  claim result.size == stops.size and result.sum() <= load
  claim every i in 0..stops.size { expected(stops[i]) + result[i] <= stops[i].capacity }
  claim result.sum() == load
    or every i in 0..stops.size { expected(stops[i]) + result[i] == stops[i].capacity }
  claim every i in 0..stops.size {
    every j in 0..stops.size {
      result[i] == 0 or is_fair(stops[i], result[i], stops[j], result[j])
    }
  }

  // A stop gets nothing only if the load has run out, and then so do those after it.
  claim every j in 0..stops.size {
    if result[j] == 0 {
      j > 0 and every i in 0..stops.size {
        result[i]
          <= if i > j { 0 } else if is_short(stops[j]) { 100 } else { first_share(stops[i]) }
      }
    }
  }

  covers_reserves = stops.sum(stop => stop.shortfall()) <= load
  needs = stops.map(stop => need_of(stop, covers_reserves))
  shares = sharing.divide(load, needs)
  prove every i in 0..stops.size {
    if shares[i] > first_share(stops[i]) { covers_reserves and shares[i] > needs[i].least }
  }

  prove every i in 0..stops.size {
    if covers_reserves {
      needs[i].has == expected(stops[i]) - stops[i].reserve
        and needs[i].people == stops[i].people
        and needs[i].most == stops[i].capacity - expected(stops[i])
    }
  }

  prove every i in 0..stops.size {
    every j in 0..stops.size {
      if shares[i] > first_share(stops[i]) and expected(stops[j]) + shares[j] < stops[j].capacity {
        (expected(stops[i]) + shares[i] - stops[i].reserve - 1) * stops[j].people
          <= (expected(stops[j]) + shares[j] - stops[j].reserve) * stops[i].people
      }
    }
  }

  shares
}

fn need_of(tank: Outlook, covers_reserves: Bool) -> Need {
  (people, shortfall, room) = (tank.people, tank.shortfall(), tank.room())
  holds = tank.capacity - room
  if not covers_reserves {
    return Need { people, has: holds, least: min(shortfall, least_drop), most: shortfall }
  }

  // A reserve is for emergencies, so it doesn't count as water that the clinic's people have.
  least = if shortfall > 0 { shortfall } else { min(room, least_drop) }
  Need { people, has: holds - tank.reserve, least, most: room }
}
