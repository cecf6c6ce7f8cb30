// The rows that are only plain data. Tanks, stops and statements have modules of their own.
part of state

pub data Neighborhood { name: Name }

// A truck that loads here is only sent to these neighborhoods.
pub data FillingPoint { name: Name, neighborhoods: Set<Text>, is_open: Bool }

pub data Steward { since: Moment }

pub data Contractor { name: Name, rate: Rate }

pub data Truck {
  name: Name,
  size: TruckSize,
  capacity: Load,
  driver: Text?,
  in_service: Bool,
  contractor: Text? = none,
}

pub data Round {
  driver: Text,
  truck: Text,
  filling_point: Text,
  load: Load,
  at: Moment,
  stops: List<Text>,
}

// Marks a stop that the next statement has a line for, so that issuing one needn't read a
// contractor's whole history.
pub data Unbilled {}
