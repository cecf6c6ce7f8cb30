const now = Moment.from_seconds(1_800_000_000)

fn street(dry_in: Duration, people: People = 100, level: Liters = 0) -> Outlook {
  Outlook {
    road: :paved,
    people,
    capacity: 10_000,
    reserve: 0,
    level,
    on_the_way: 0,
    queued_at: now + dry_in,
  }
}

fn clinic(dry_in: Duration, level: Liters, people: People = 100) -> Outlook {
  Outlook { ..street(dry_in, people, level), reserve: 4000 }
}

fn drops(load: Load, tanks: [Outlook], size: TruckSize = :large) -> List<(Int, Int)> {
  plan(size, load, tanks).map(drop => (Int(drop.tank), Int(drop.liters)))
}

test "a clinic below its reserve comes before a tank that has been dry for days" {
  tanks = [street(-72h), clinic(48h, 1000)]
  expect drops(3000, tanks) == [(1, 3000)]
  expect drops(5000, tanks) == [(1, 4000), (0, 1000)]
}

test "a clinic at its reserve waits its turn, even if some of that is still on its way" {
  tanks = [Outlook { ..clinic(48h, 1000), on_the_way: 3000 }, street(-1h)]
  expect drops(2000, tanks) == [(1, 1000), (0, 1000)]
}

test "clinics share a load that's too small for their reserves" {
  tanks = [street(-72h), clinic(-1h, 0, people: 300), clinic(-2h, 0)]
  expect drops(4000, tanks) == [(2, 1000), (1, 3000)]
}

test "the four that will have been dry longest are chosen, and in a tie the one with more people" {
  tanks = [street(5h), street(-1h), street(2h), street(-30h), street(5h, people: 200)]
  expect drops(5000, tanks) == [(3, 1000), (1, 1000), (2, 1000), (4, 2000)]
}

test "water on its way takes up room" {
  expect drops(9000, [Outlook { ..street(1h, level: 2000), on_the_way: 5000 }]) == [(0, 3000)]
  expect drops(9000, [Outlook { ..street(1h, level: 6000), on_the_way: 5000 }]).is_empty()
}

test "a tank that's nearly full is left alone" {
  expect drops(9000, [street(1h, level: 9001), street(9h, level: 9000)]) == [(1, 1000)]
  expect drops(9000, []).is_empty()
}

test "a truck only goes where it can" {
  tanks = [Road.closed, :narrow, :gravel, :paved].map(road => Outlook { ..street(0s), road })
  expect drops(600, tanks, :large) == [(3, 600)]
  expect drops(600, tanks, :medium) == [(2, 300), (3, 300)]
  expect drops(600, tanks, :small) == [(1, 200), (2, 200), (3, 200)]
}

test "a fifth clinic waits for the next truck, and the four get what's beyond their reserves" {
  tanks = [1h, 2h, 3h, 4h, 5h].map(dry_in => clinic(dry_in, 3000))
  expect drops(6000, tanks) == [(0, 1500), (1, 1500), (2, 1500), (3, 1500)]
}

test "a load that's too small for 100 liters each goes to the most urgent" {
  expect drops(150, [street(3h), street(1h), street(2h)]) == [(1, 100), (2, 50)]
}
