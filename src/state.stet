// The stored data, and the rules that every change to it has to follow.
import unicode
import server/saved_state { Tx }
import server/store
import ./names { Name }
import ./tank { Tank }

// A member with this role or a higher one works in the control room.
pub const control_role = 1

pub const max_neighborhoods = 1_000
pub const max_tanks = 10_000

pub data Neighborhood { name: Name }
pub data NeighborhoodIndexes { name: store.Index<Text> }

pub NeighborhoodIndexes is store.Indexes<Text, Neighborhood> {
  fn add_keys(edit self, _id: Text, neighborhood: Neighborhood) {
    @name.add_unique(unicode.name_key(neighborhood.name))
  }
}

pub data TankIndexes { name: store.Index<(Text, Text)>, neighborhood: store.Index<Text> }

pub TankIndexes is store.Indexes<Text, Tank> {
  fn add_keys(edit self, _id: Text, tank: Tank) {
    @name.add_unique((tank.neighborhood, unicode.name_key(tank.name)))
    @neighborhood.add(tank.neighborhood)
  }
}

pub type Rows<Row: Copy + Owned, By: store.Indexes<Text, Row>> =
  store.Table<Text, Row, store.InMemory, By>

pub type State {
  pub neighborhoods: Rows<Neighborhood, NeighborhoodIndexes> = store.Table(),
  pub tanks: Rows<Tank, TankIndexes> = store.Table(),
}

pub State is store.Tables

pub const database = saved_state.Database<State>.new()

pub State is saved_state.Stored {
  keeps_members = true

  // This runs after every change, whichever route or job made it. If a rule is broken, nothing is
  // saved.
  fn rules(before: State, after: State, edit tx: Tx) {
    State { neighborhoods, tanks } = after  // A new table won't compile until it's listed here.

    same_setup = neighborhoods.all_changes(before.neighborhoods, (_, _, _) => false)
      and tanks.all_changes(before.tanks, (_, _, _) => false)
    tx.guard_rule("only the control room sets things up", tx.role >= control_role or same_setup)
  }
}
