// A street tank or a clinic's tank.
import json { Json }
import server/store
import ./amounts { Liters, People }
import ./gauge { Gauge }
import ./names { Address, Name }
import ./planner { Outlook }
import ./roads { Road }

// South Africa's basic water allowance, which is assumed until reports show otherwise.
pub const basic_liters_per_day = 25

pub type Kind = street | clinic
pub Kind is Json

pub data Tank {
  name: Name,
  address: Address,
  neighborhood: Text,
  kind: Kind,
  people: People,
  reserve: Liters,
  road: Road,
  in_service: Bool,
  gauge: Gauge,
} where reserve <= amounts.max_reserve(gauge.estimate.capacity), kind is :clinic or reserve == 0

pub Tank is store.Row {
  version = 2
  fn upgrade(take old: TankV1) -> Tank {
    TankV1 { name, address, neighborhood, kind, people, reserve, road, in_service, gauge } =
      take old
    lowered = min(reserve, amounts.max_reserve(gauge.estimate.capacity))
    Tank { name, address, neighborhood, kind, people, reserve: lowered, road, in_service, gauge }
  }
}

// A tank as it was stored when a reserve could fill it.
data TankV1 {
  name: Name,
  address: Address,
  neighborhood: Text,
  kind: Kind,
  people: People,
  reserve: Liters,
  road: Road,
  in_service: Bool,
  gauge: Gauge,
} where reserve <= gauge.estimate.capacity, kind is :clinic or reserve == 0

pub TankV1 is store.Row

pub fn Tank.outlook(self, on_the_way: Liters, now: Moment) -> Outlook {
  claim result.level == @gauge.estimate.level_at(now) and result.on_the_way == on_the_way
  claim result.capacity == @gauge.estimate.capacity and result.reserve == @reserve
  claim result.road == @road and result.people == @people

  // The tank's place in the queue is when it runs dry, counting the water on its way, unless it's
  // still owed its turn.
  spec tank = @gauge.estimate
  claim if on_the_way == 0 { result.queued_at == tank.queued_at() }
  claim if on_the_way > 0 {
    result.queued_at
      == if tank.is_owed(tank, on_the_way, 0, now) {
        min(tank.queued_at(), now)
      } else {
        now + tank.lasts(min(result.level + on_the_way, result.capacity))
      }
  }

  // Water on its way never moves a tank up the queue, unless the clock has been set back.
  claim if now >= tank.as_of
      and now >= (tank.dry_since else now)
      and now >= (tank.wait?.since else now) {
    result.queued_at >= tank.queued_at()
  }

  // Water on its way is taken to arrive now, so that the next truck goes to someone else.
  var expected = @gauge.estimate
  expected.pour(on_the_way, now)
  Outlook {
    road: @road,
    people: @people,
    capacity: expected.capacity,
    reserve: @reserve,
    level: @gauge.estimate.level_at(now),
    on_the_way,
    queued_at: expected.queued_at(),
  }
}
