import ./amounts { LitersPerDay }
import ./estimate { Estimate }
import ./gauge { Window }

const start = Moment.from_seconds(1_800_000_000)

fn empty_tank(daily_use: LitersPerDay) -> Tank {
  Tank {
    name: "Tank",
    address: "",
    neighborhood: "hill",
    kind: :street,
    people: 400,
    reserve: 0,
    road: :paved,
    in_service: true,
    gauge: Gauge(Estimate(5000, 0, daily_use, start)),
  }
}

fn Tank.lasts_three_hours(self, liters: Int) -> Bool {
  liters * 24 >= 3 * @gauge.estimate.daily_use
}

type Hours = Int where 1 <= it <= 30
type Little = Int where 0 <= it <= 1500
type DailyUse = Int where 1 <= it <= 20_000
type News = delivery(Little) | report(Little) | daily_use(DailyUse)

test "a dry tank keeps its turn until it has had three hours' water, and no longer" (
  daily_use: DailyUse,
  history: List<(Hours, News)>,
  on_the_way: Little,
) {
  var tank = empty_tank(daily_use), now = start, brought = 0
  for (hours, news) in history {
    now += hours * 1h
    match news {
      :delivery(liters) => {
        tank.gauge.pour("{now}", liters, Window { first: now, last: now }, now)
        brought += liters
      }
      :report(level) => tank.gauge.report(level, now)
      :daily_use(liters) => tank.gauge.set_daily_use(liters, now)
    }

    seen = if news is :report(_) { tank.gauge.estimate.level } else { 0 }
    if tank.lasts_three_hours(brought) or tank.lasts_three_hours(seen) {
      expect tank.outlook(0, now).queued_at == tank.gauge.estimate.dry_at()
      return
    }

    has_its_turn = tank.outlook(on_the_way, now).queued_at == start
    expect has_its_turn == not tank.lasts_three_hours(brought + on_the_way)
  }
}
