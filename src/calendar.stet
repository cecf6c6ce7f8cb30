// Days are South African days.
import time { Date }

// South Africa is two hours ahead of UTC all year.
pub fn day_of(moment: Moment) -> Date { time.date(moment + 2h) }

expect "{day_of(Moment.epoch() + 22h - 1s)} {day_of(Moment.epoch() + 22h)}"
  == "1970-01-01 1970-01-02"
