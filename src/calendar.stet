// Days are South African days.
import error
import time { Date }

// South Africa is two hours ahead of UTC all year.
pub fn day_of(moment: Moment) -> Date { time.date(moment + 2h) }

expect "{day_of(Moment.epoch() + 22h - 1s)} {day_of(Moment.epoch() + 22h)}"
  == "1970-01-01 1970-01-02"

pub fn check_has_come(day: Date, now: Moment) {
  error.check(day <= day_of(now), "That day hasn't come yet.", code: "bad_days")
}
