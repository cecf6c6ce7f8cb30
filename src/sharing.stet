// Dividing one load among a few stops, by need per person.
import ./amounts { Liters, Load, People }

// What a stop's people have, which is negative for a clinic that's short of its reserve.
pub type Holding = Int where -amounts.max_liters <= it <= amounts.max_liters

// A stop gets `least` whatever the others have, and never more than `most`.
pub data Need { people: People, has: Holding, least: Liters, most: Liters } where least <= most

// Whether `a`'s people would have less each than `b`'s, if they were given these amounts.
spec fn has_less_each(a: Need, for_a: Int, b: Need, for_b: Int) -> Bool {
  (a.has + for_a) * b.people < (b.has + for_b) * a.people
}

// Returns the liters for each need. Each gets its `least`, in order, for as long as the load lasts.
// The rest goes a liter at a time to those who have the least per person.
pub fn divide(load: Load, needs: [Need]) -> List<Liters> {
  claim result.size == needs.size
  claim result.sum() <= load
  claim every i in 0..needs.size { result[i] <= needs[i].most }

  // No water is kept back while a stop has room for it.
  claim result.sum() == load or every i in 0..needs.size { result[i] == needs[i].most }

  // While one stop is short of its least, those after it get nothing, and nobody gets extra.
  claim every i in 0..needs.size {
    if result[i] < needs[i].least {
      every j in 0..needs.size {
        result[j] <= if j > i { 0 } else { needs[j].least }
      }
    }
  }

  // No extra liter went to one stop while another, with room for it, had less per person.
  claim every i in 0..needs.size {
    every j in 0..needs.size {
      if result[i] > needs[i].least and result[j] < needs[j].most {
        not has_less_each(needs[j], result[j], needs[i], result[i] - 1)
      }
    }
  }

  var shares = least_shares(load, needs)
  var left = load - shares.sum()
  while left > 0 {
    neediest = find_neediest(needs, shares) else break
    shares[neediest] += 1
    left -= 1
  }

  shares
}

fn least_shares(load: Load, needs: [Need]) -> List<Liters> {
  claim result.size == needs.size and result.sum() <= load
  claim every i in 0..needs.size { result[i] <= needs[i].least }
  claim every i in 0..needs.size {
    if result[i] < needs[i].least {
      result.sum() == load and every j in i + 1..needs.size { result[j] == 0 }
    }
  }

  var shares = List<Liters>(), left: Liters = load
  for need in needs {
    share = min(need.least, left)
    shares.push(share)
    left -= share
  }

  shares
}

// Of the stops that have room, finds the first whose people have the least each.
fn find_neediest(needs: [Need], shares: [Liters]) -> Size? {
  require shares.size == needs.size
  claim if result is some(at) { at < needs.size and shares[at] < needs[at].most }
  claim every i in 0..needs.size {
    if shares[i] < needs[i].most {
      result is some(at) and not has_less_each(needs[i], shares[i], needs[at], shares[at])
    }
  }

  var neediest: Size? = none
  for i, need in needs {
    if shares[i] >= need.most { continue }
    if neediest is some(at)
        and (need.has + shares[i]) * needs[at].people
          >= (needs[at].has + shares[at]) * need.people {
      continue
    }

    neediest = i
  }

  neediest
}
