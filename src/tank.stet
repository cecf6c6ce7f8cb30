// A street tank or a clinic's tank.
import json { Json }
import ./amounts { Liters, People }
import ./gauge { Gauge }
import ./names { Address, Name }
import ./roads { Road }

// South Africa's basic water allowance, which is assumed until reports show otherwise.
pub const basic_liters_per_day = 25

pub type Kind = street | clinic
pub Kind is Json

pub data Tank {
  name: Name,
  address: Address,
  neighborhood: Text,
  kind: Kind,
  people: People,
  reserve: Liters,
  road: Road,
  in_service: Bool,
  gauge: Gauge,
} where reserve <= gauge.estimate.capacity, kind is :clinic or reserve == 0
