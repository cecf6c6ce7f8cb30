// The control room's views: who will run dry next, and how much water each neighborhood has had.
import error
import json { Json }
import time { Date }
import server/http { Request, Staff }
import server/verbs { Verbs }
import ./calendar
import ./paging { Listing, Wanted }
import ./state { database, State }
import ./tank { Kind }
import ./tanks { TankView }

pub fn add_routes(edit router: http.Router<Text>) {
  router.read("GET /boards/running-dry", running_dry)
  router.read("GET /boards/neighborhoods", neighborhoods)
}

// This goes by the water that's in each tank, since what's on its way may never come.
fn running_dry(_: Staff<Text>, request: Request, wanted: Wanted) -> Listing<TankView> {
  now = Clock.now()
  database.read(request, state => {
    rows = state.tanks.all_by(it => it.dry_at)
    paging.listing(
      rows.page(wanted.from, wanted.limit, (id, tank) => tanks.view(state, id, tank, now))
    )
  })
}

const max_days = 366

// Both days are included. By default it's the week that ends today.
data Days is http.Query { first: Date? = none, last: Date? = none }

type Tenths = Decimal(1)

// `people` and `liters` are those of street tanks, since a clinic's patients also live somewhere.
// A neighborhood with no street tank has no `liters_per_person`.
data Supply {
  id: Text,
  name: Text,
  people: Int,
  liters: Int,
  liters_per_person: Tenths?,
  liters_per_person_per_day: Tenths?,
  clinic_liters: Int,
}

Supply is Json { writes_null = true }

data SupplyBoard is Json { first: Date, last: Date, items: List<Supply> }

// The neighborhoods that have had the least per person come first.
fn neighborhoods(_: Staff<Text>, request: Request, wanted: Days) -> SupplyBoard {
  last = wanted.last else calendar.day_of(Clock.now())
  first = wanted.first else last.plus_days(-6) else fail error.bad_request(code: "bad_days")
  error.check(
    0 <= time.days_between(first, last) < max_days,
    "Ask for 1 to {max_days} days.",
    code: "bad_days",
  )

  days = first.through(last)
  database.read(request, state => {
    var items = List<Supply>()
    for row in state.neighborhoods.all_by(it => it.name) {
      items.push(supply(state, row.key(), row.value().name, days))
    }

    items.sort_by(item => (item.people == 0, item.liters_per_person?.units else 0))
    SupplyBoard { first, last, items }
  })
}

fn supply(state: State, id: Str, name: Str, days: [Date]) -> Supply {
  people = state.tanks.sum_by(it => it.street_people, id)
  liters = confirmed_liters(state, id, :street, days)
  Supply {
    id,
    name,
    people,
    liters,
    liters_per_person: share(liters, people),
    liters_per_person_per_day: share(liters, people * days.size),
    clinic_liters: confirmed_liters(state, id, :clinic, days),
  }
}

fn confirmed_liters(state: State, neighborhood: Str, kind: Kind, days: [Date]) -> Int {
  days.sum(day => Int(state.stops.sum_by(it => it.supplied, (neighborhood, kind.name, day))))
}

fn share(liters: Int, among: Int) -> Tenths? {
  if among == 0 { none } else { Tenths.units(liters * 10).div(among, :half_up) }
}
