// The questions that routes and rules ask of the tables.
part of state

// These two look up a row by an id that another row holds.
pub fn State.tank(self, id: Str) -> Tank { @tanks.get(id) else panic("tanks are never removed") }

pub fn State.stop(self, id: Str) -> Stop { @stops.get(id) else panic("stops are never removed") }

pub fn State.on_the_way(self, tank: Str) -> Liters {
  Liters.of(@stops.sum_by(it => it.on_the_way, tank)) else panic("it all fitted in the tank")
}

pub fn State.is_steward(self, person: Str, tank: Str) -> Bool { @stewards.has((tank, person)) }

pub fn State.truck_of(self, driver: Str) -> (Text, Truck)? { @trucks.find(it => it.driver, driver) }

pub fn State.hire_of(self, truck: Truck) -> Hire? {
  contractor = try truck.contractor
  rate = @contractors.get(contractor)?.rate else panic("contractors are never removed")
  Hire { contractor, rate }
}

// Whether someone has ever been given one of a contractor's stops, whatever came of it.
pub fn State.has_driven_for(self, person: Text, contractor: Text) -> Bool {
  claim result != every id: Text {
    if @stops.row(id) is some(stop) {
      stop.plan.driver != person or stop.plan.hire?.contractor != contractor
    }
  }

  @stops.count_by(it => it.driven, (person, contractor)) > 0
}

pub fn State.rate_of(self, stop: Str) -> Rate? { @stop(stop).rate(@backdated.get(stop)) }

// The caller passes the stop with its id, since reading each one twice slows a large statement.
pub fn State.earned(self, id: Str, stop: Stop) -> Amount { stop.earned(@backdated.get(id)) }

// The ids of the stops that a statement has lines for.
pub fn State.stops_on(self, statement: Str) -> List<Text> {
  @lines.all().under(statement).keys().map(((_, stop)) => stop)
}

// Whether a contractor has a statement after this one that isn't void.
pub fn State.has_later_statement(self, contractor: Str, id: Str) -> Bool {
  @statements.all_with_key(it => it.standing, contractor).keys().any(other => other > id)
}

// What a stop's lines add up to, apart from the void ones.
pub fn State.billed(self, stop: Str) -> Amount {
  money.total(@lines.all_with_key(it => it.billed, stop).values().map(line => line.amount))
}
