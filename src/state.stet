// The stored data, and the rules that every change to it has to follow.
import unicode
import server/saved_state { Tx }
import server/store
import ./amounts { Load }
import ./names { Name }
import ./roads { TruckSize }
import ./tank { Tank }

// A member with this role or a higher one works in the control room.
pub const control_role = 1

pub const max_neighborhoods = 1_000
pub const max_filling_points = 200
pub const max_tanks = 10_000
pub const max_trucks = 2_000
pub const max_stewards_per_tank = 20

pub data Neighborhood { name: Name }
pub data NeighborhoodIndexes { name: store.Index<Text> }

pub NeighborhoodIndexes is store.Indexes<Text, Neighborhood> {
  fn add_keys(edit self, _id: Text, neighborhood: Neighborhood) {
    @name.add_unique(unicode.name_key(neighborhood.name))
  }
}

// A truck that loads here is only sent to these neighborhoods.
pub data FillingPoint { name: Name, neighborhoods: Set<Text>, is_open: Bool }
pub data FillingPointIndexes { name: store.Index<Text> }

pub FillingPointIndexes is store.Indexes<Text, FillingPoint> {
  fn add_keys(edit self, _id: Text, point: FillingPoint) {
    @name.add_unique(unicode.name_key(point.name))
  }
}

pub data TankIndexes { name: store.Index<(Text, Text)>, neighborhood: store.Index<Text> }

pub TankIndexes is store.Indexes<Text, Tank> {
  fn add_keys(edit self, _id: Text, tank: Tank) {
    @name.add_unique((tank.neighborhood, unicode.name_key(tank.name)))
    @neighborhood.add(tank.neighborhood)
  }
}

// Its key is the tank's id and the steward's.
pub data Steward { since: Moment }
pub data StewardIndexes { person: store.Index<Text> }

pub StewardIndexes is store.Indexes<(Text, Text), Steward> {
  fn add_keys(edit self, key: (Text, Text), _steward: Steward) { @person.add(key.1) }
}

pub data Truck { name: Name, size: TruckSize, capacity: Load, driver: Text?, in_service: Bool }
pub data TruckIndexes { name: store.Index<Text>, driver: store.Index<Text> }

pub TruckIndexes is store.Indexes<Text, Truck> {
  fn add_keys(edit self, _id: Text, truck: Truck) {
    @name.add_unique(unicode.name_key(truck.name))
    if truck.driver is some(driver) { @driver.add_unique(driver) }
  }
}

pub type Rows<Row: Copy + Owned, By: store.Indexes<Text, Row>> =
  store.Table<Text, Row, store.InMemory, By>

pub type State {
  pub neighborhoods: Rows<Neighborhood, NeighborhoodIndexes> = store.Table(),
  pub filling_points: Rows<FillingPoint, FillingPointIndexes> = store.Table(),
  pub tanks: Rows<Tank, TankIndexes> = store.Table(),
  pub stewards: store.Table<(Text, Text), Steward, store.InMemory, StewardIndexes> = store.Table(),
  pub trucks: Rows<Truck, TruckIndexes> = store.Table(),
}

pub State is store.Tables

pub const database = saved_state.Database<State>.new()

// Looks up a tank by an id that another row holds.
pub fn State.tank(self, id: Str) -> Tank { @tanks.get(id) else panic("tanks are never removed") }

pub fn State.is_steward(self, person: Str, tank: Str) -> Bool { @stewards.has((tank, person)) }

pub fn State.truck_of(self, driver: Str) -> (Text, Truck)? { @trucks.find(it => it.driver, driver) }

// Whether two tanks differ only in their estimates.
fn has_same_setup(a: Tank, b: Tank) -> Bool {
  a.gauge.estimate.capacity == b.gauge.estimate.capacity and Tank { ..a, gauge: b.gauge } == b
}

pub State is saved_state.Stored {
  keeps_members = true

  // This runs after every change, whichever route or job made it. If a rule is broken, nothing is
  // saved.
  fn rules(before: State, after: State, edit tx: Tx) {
    // A new table won't compile until it's listed here.
    State { neighborhoods, filling_points, tanks, stewards, trucks } = after

    same_setup = neighborhoods.all_changes(before.neighborhoods, (_, _, _) => false)
      and filling_points.all_changes(before.filling_points, (_, _, _) => false)
      and trucks.all_changes(before.trucks, (_, _, _) => false)
      and stewards.all_changes(before.stewards, (_, _, _) => false)
      and tanks.all_changes(
        before.tanks,
        (_, was, now) => was is some(a) and now is some(b) and has_same_setup(a, b),
      )
    tx.guard_rule("only the control room sets things up", tx.role >= control_role or same_setup)

    stewards_report = tanks.all_changes(before.tanks, (id, was, now) => {
      was?.gauge.reported_at == now?.gauge.reported_at or before.is_steward(tx.user_id, id)
    })

    tx.guard_rule("only a tank's stewards report its level", stewards_report)
  }
}
