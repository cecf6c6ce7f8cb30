// A slow model of how a round is chosen and divided, written from README.md and NOTES.md. It shares
// no code with the program.

// A tank that the truck can reach. `has` and `queued_at` count the water on its way.
pub data Candidate {
  name: Text,
  people: Int,
  capacity: Int,
  reserve: Int,
  has: Int,
  queued_at: Moment,
}

fn Candidate.short_by(self) -> Int { max(@reserve - @has, 0) }

// Returns each stop's name and liters, the most urgent first.
pub fn plain_round(load: Int, tanks: [Candidate]) -> List<(Text, Int)> {
  var stops = tanks.filter(tank => tank.has * 10 <= tank.capacity * 9)
  stops.sort_by(tank => (tank.short_by() == 0, tank.queued_at, -tank.people))
  stops.truncate(4)

  only_reserves = stops.sum(tank => tank.short_by()) > load
  limits = stops.map(tank => if only_reserves { tank.short_by() } else { tank.capacity - tank.has })
  var given = List<Int>()
  for i, tank in stops {
    first = if tank.short_by() > 0 and not only_reserves { tank.short_by() } else { 100 }
    given.push(min(min(first, limits[i]), load - given.sum()))
  }

  places = List.filled_by(stops.size, i => i)
  while given.sum() < load {
    neediest = places.filter(i => given[i] < limits[i]).min_by(i => {
      kept_back = if only_reserves { 0 } else { stops[i].reserve }
      F64(stops[i].has + given[i] - kept_back) / F64(stops[i].people)
    }) else break

    given[neediest] += 1
  }

  places.filter(i => given[i] > 0).map(i => (stops[i].name, given[i]))
}
