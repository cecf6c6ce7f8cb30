const start = Moment.from_seconds(1_800_000_000)

test "the level falls at the rate of use, and stops at empty" {
  tank = Estimate(5000, 3000, 2400, start)
  expect tank.level_at(start + 10h) == 2000
  expect tank.dry_at() == start + 30h
  expect tank.level_at(start + 30h - 1s) == 1 and tank.level_at(start + 30h) == 0
  expect tank.level_at(start + 24h * 365_000) == 0
  expect tank.level_at(start - 1h) == 3000
}

test "a delivery adds to what's left, up to the brim" {
  var tank = Estimate(5000, 3000, 2400, start)
  tank.pour(1000, start + 10h)
  expect tank.level_at(start + 10h) == 3000 and tank.dry_at() == start + 40h
  tank.pour(4000, start + 10h)
  expect tank.level_at(start + 10h) == 5000
}

test "a day's report moves the daily use halfway to what was used" {
  var tank = Estimate(5000, 5000, 1000, start)
  tank.pour(500, start + 12h)
  tank.report(3500, start + 24h)
  expect tank.daily_use == 1500
}

test "a tank that outlasts its estimate was in use the whole time" {
  var tank = Estimate(5000, 4000, 4000, start)
  tank.report(1000, start + 48h)
  expect tank.daily_use == 2333
}

test "days without water don't count as days of little use" {
  var tank = Estimate(5000, 1000, 1000, start)
  tank.pour(3000, start + 24h * 5)
  tank.report(2000, start + 24h * 6)
  expect tank.daily_use == 1000
}

test "a tank that's found dry keeps its place in the queue" {
  var tank = Estimate(5000, 1000, 1000, start)
  tank.report(0, start + 72h)
  tank.pour(0, start + 80h)
  tank.set_daily_use(500, start + 90h)
  tank.report(0, start + 96h)
  expect tank.dry_at() == start + 24h
}

test "a tank that has had enough waits afresh when it next runs dry" {
  var tank = Estimate(5000, 0, 2400, start)
  tank.pour(200, start + 10h)
  tank.pour(99, start + 20h)
  expect tank.queued_at() == start
  tank.pour(1, start + 30h)
  expect tank.queued_at() == start + 30h + 36s
  tank.pour(299, start + 40h)
  expect tank.queued_at() == start + 30h + 36s
}

test "a wait that began while the clock was far ahead doesn't leave a tank at the back" {
  var tank = Estimate(5000, 0, 2400, start + 24h * 365)
  tank.pour(100, start + 24h * 365)
  tank.report(0, start)
  expect tank.queued_at() == start
}

test "a tank that's found dry early is used faster than was thought" {
  var tank = Estimate(5000, 2000, 1000, start)
  tank.report(0, start + 24h)
  expect tank.daily_use == 1500 and tank.dry_at() == start + 24h
}

test "water from elsewhere teaches nothing, and a misread level teaches little" {
  var tank = Estimate(5000, 1000, 1000, start)
  tank.report(5000, start + 24h)
  expect tank.daily_use == 1000
  tank.report(50, start + 24h + 1m)
  expect tank.daily_use == 2000
}

test "daily reports find the true daily use from any first guess" (guess: LitersPerDay) {
  var tank = Estimate(5000, 5000, guess, start)
  for day in 1..=40 {
    tank.report(3000, start + 24h * day)
    tank.pour(2000, start + 24h * day)
  }

  expect 1990 <= tank.daily_use <= 2010
}

test "a tank that turns out to be smaller hasn't used the difference" {
  var tank = Estimate(5000, 5000, 1000, start)
  tank.set_capacity(2500, start)
  expect tank.dry_at() == start + 60h
  tank.report(1500, start + 24h)
  expect tank.daily_use == 1000
}
