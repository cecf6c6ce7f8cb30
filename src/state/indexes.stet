// The keys by which each table's rows are found, counted and added up.
part of state

pub data NeighborhoodIndexes { name: store.Index<Text> }

pub NeighborhoodIndexes is store.Indexes<Text, Neighborhood> {
  fn add_keys(edit self, _id: Text, neighborhood: Neighborhood) {
    @name.add_unique(unicode.name_key(neighborhood.name))
  }
}

pub data FillingPointIndexes { name: store.Index<Text> }

pub FillingPointIndexes is store.Indexes<Text, FillingPoint> {
  fn add_keys(edit self, _id: Text, point: FillingPoint) {
    @name.add_unique(unicode.name_key(point.name))
  }
}

pub data TankIndexes {
  name: store.Index<(Text, Text)>,
  neighborhood: store.Index<Text>,
  street_people: store.Index<Text>,  // by neighborhood
  dry_at: store.Index<Moment>,
}

pub TankIndexes is store.Indexes<Text, Tank> {
  fn add_keys(edit self, _id: Text, tank: Tank) {
    @name.add_unique((tank.neighborhood, unicode.name_key(tank.name)))
    @neighborhood.add(tank.neighborhood)
    if tank.in_service { @dry_at.add(tank.gauge.estimate.dry_at()) }

    // People still need water when their tank is out of service.
    if tank.kind is :street { @street_people.add_amount(tank.neighborhood, tank.people) }
  }
}

pub data StewardIndexes { person: store.Index<Text> }

pub StewardIndexes is store.Indexes<StewardKey, Steward> {
  fn add_keys(edit self, key: StewardKey, _steward: Steward) {
    (_, person) = key
    @person.add(person)
  }
}

pub data ContractorIndexes { name: store.Index<Text> }

pub ContractorIndexes is store.Indexes<Text, Contractor> {
  fn add_keys(edit self, _id: Text, contractor: Contractor) {
    @name.add_unique(unicode.name_key(contractor.name))
  }
}

pub data TruckIndexes { name: store.Index<Text>, driver: store.Index<Text> }

pub TruckIndexes is store.Indexes<Text, Truck> {
  fn add_keys(edit self, _id: Text, truck: Truck) {
    @name.add_unique(unicode.name_key(truck.name))
    if truck.driver is some(driver) { @driver.add_unique(driver) }
  }
}

pub data RoundIndexes { driver: store.Index<Text>, driver_and_day: store.Index<(Text, time.Date)> }

pub RoundIndexes is store.Indexes<Text, Round> {
  fn add_keys(edit self, _id: Text, round: Round) {
    @driver.add(round.driver)
    @driver_and_day.add((round.driver, calendar.day_of(round.at)))
  }
}

// Every total is kept by an index, so none can drift from the stops that it adds up.
pub data StopIndexes {
  tank: store.Index<Text>,
  status: store.Index<Text>,
  planned: store.Index<Text>,                      // liters by round
  on_the_way: store.Index<Text>,                   // liters by tank
  unconfirmed: store.Index<Text>,                  // liters by tank
  supplied: store.Index<(Text, Text, time.Date)>,  // liters by neighborhood, kind and day
  credited: store.Index<Text>,                     // liters by driver
  busy_driver: store.Index<Text>,
  busy_truck: store.Index<Text>,
  skipped: store.Index<(Text, Moment)>,  // by driver, and when they reported 0
  hired: store.Index<(Text, Int)>,  // by contractor and day number, whose order a proof can follow
  held: store.Index<(Text, time.Date)>,  // by contractor and day
  driven: store.Index<(Text, Text)>,  // by driver and contractor
  lapses: store.Due,
}

pub StopIndexes is store.Indexes<Text, Stop> {
  fn add_keys(edit self, _id: Text, stop: Stop) {
    plan = stop.plan
    @planned.add_amount(plan.round, plan.liters)
    @tank.add(plan.tank)
    @status.add(stop.status().name)
    @credited.add_amount(plan.driver, stop.credited())
    @supplied.add_amount((plan.neighborhood, plan.kind.name, plan.day()), stop.credited())
    if stop.status() is :unconfirmed and stop.delivery is some(said) {
      @unconfirmed.add_amount(plan.tank, said.liters)
    }

    // This doesn't go by the status, which a steward can change.
    if stop.delivery is some(said) and said.liters == 0 { @skipped.add((plan.driver, said.at)) }

    if plan.hire is some(hire) {
      @hired.add((hire.contractor, plan.day().day_number()))
      @driven.add((plan.driver, hire.contractor))
      if stop.held() > 0 { @held.add((hire.contractor, plan.day())) }
    }

    if stop.status() is :on_the_way {
      @on_the_way.add_amount(plan.tank, plan.liters)
      @busy_driver.add(plan.driver)
      @busy_truck.add(plan.truck)
      @lapses.add(plan.lapses_at())
    }
  }
}

pub data StatementIndexes {
  contractor: store.Index<Text>,
  standing: store.Index<Text>,  // by contractor, without the void ones
}

pub StatementIndexes is store.Indexes<Text, Statement> {
  fn add_keys(edit self, _id: Text, statement: Statement) {
    @contractor.add(statement.contractor)
    if statement.status is not :void(_) { @standing.add(statement.contractor) }
  }
}

pub data LineIndexes { billed: store.Index<Text> }  // by stop

pub LineIndexes is store.Indexes<LineKey, Line> {
  fn add_keys(edit self, key: LineKey, line: Line) {
    (_, stop) = key
    if not line.is_void { @billed.add(stop) }
  }
}
