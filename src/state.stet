// The stored data. rules.stet lists the rules that every change to it has to follow.
import time
import unicode
import server/saved_state { Tx }
import server/store
import ./amounts { Liters, Load }
import ./calendar
import ./money { Amount, Hire, Rate }
import ./names { Name }
import ./roads { TruckSize }
import ./statement { Line, Statement }
import ./stop { Stop }
import ./tank { Tank }

part state/rows, state/indexes, state/lookups, rules

// A member with this role or a higher one works in the control room.
pub const control_role = 1

pub type Rows<Row: Copy + Owned, By: store.Indexes<Text, Row>> =
  store.Table<Text, Row, store.InMemory, By>

// A steward's tank and account.
pub type StewardKey = (Text, Text)

// A line's statement and stop. Stops' ids are in the order they were planned.
pub type LineKey = (Text, Text)

// An unbilled stop's contractor, day and id.
pub type UnbilledKey = (Text, time.Date, Text)

pub type State {
  pub neighborhoods: Rows<Neighborhood, NeighborhoodIndexes> = store.Table(),
  pub filling_points: Rows<FillingPoint, FillingPointIndexes> = store.Table(),
  pub tanks: Rows<Tank, TankIndexes> = store.Table(),
  pub stewards: store.Table<StewardKey, Steward, store.InMemory, StewardIndexes> = store.Table(),
  pub trucks: Rows<Truck, TruckIndexes> = store.Table(),
  pub rounds: Rows<Round, RoundIndexes> = store.Table(),
  pub stops: Rows<Stop, StopIndexes> = store.Table(),
  pub contractors: Rows<Contractor, ContractorIndexes> = store.Table(),
  pub statements: Rows<Statement, StatementIndexes> = store.Table(),
  pub lines: store.Table<LineKey, Line, store.InMemory, LineIndexes> = store.Table(),
  pub unbilled: store.Table<UnbilledKey, Unbilled> = store.Table(),

  // The last rate that was backdated to each stop, by its id. It's kept apart from the stops, since
  // 12,000 of those with long notes are more than one change may write.
  pub backdated: store.Table<Text, Rate> = store.Table(),
}

pub State is store.Tables

pub const database = saved_state.Database<State>.new()
