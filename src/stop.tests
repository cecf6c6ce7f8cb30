const noon = Moment.from_seconds(1_800_000_000)

fn planned() -> Stop {
  Stop(Plan {
    round: "r",
    driver: "sipho",
    truck: "t",
    tank: "a",
    neighborhood: "hill",
    kind: :street,
    liters: 3000,
    at: noon,
  })
}

fn says(person: Str, liters: Liters) -> Answer { Answer { person, liters, note: "", at: noon } }

fn answered(driver: Liters?, steward: Liters?) -> Stop {
  var stop = planned()
  if driver is some(liters) { stop.deliver(says("sipho", liters)) }
  if steward is some(liters) { stop.confirm(says("thandi", liters)) }
  stop
}

fn Stop.outcome(self) -> (Status, Int, Int?) {
  (@status(), @credited(), @poured().map(liters => Int(liters)))
}

test "each pair of answers has its status, its credit and its effect on the tank" {
  expect answered(none, none).outcome() == (:on_the_way, 0, none)
  expect answered(3000, none).outcome() == (:unconfirmed, 0, some(3000))
  expect answered(none, 2000).outcome() == (:confirmed, 2000, some(2000))
  expect answered(3000, 3000).outcome() == (:confirmed, 3000, some(3000))
  expect answered(3000, 1000).outcome() == (:disputed, 1000, some(1000))
  expect answered(3000, 0).outcome() == (:disputed, 0, some(0))
  expect answered(0, 1000).outcome() == (:disputed, 0, some(1000))
  expect answered(0, none).outcome() == (:skipped, 0, some(0))
  expect answered(0, 0).outcome() == (:skipped, 0, some(0))
}

test "each side answers once, for itself, and within the plan" {
  var stop = planned()
  expect stop.deliver(says("thandi", 1)) fails :wrong_person
  expect stop.confirm(says("sipho", 1)) fails :wrong_person
  expect stop.deliver(says("sipho", 3001)) fails :over_plan
  expect stop.confirm(says("thandi", 3001)) fails :over_plan
  expect stop.confirm(says("thandi", 0)) fails :not_reported
  expect stop == planned()

  stop = answered(3000, 1000)
  expect stop.deliver(says("sipho", 1000)) fails :already_answered
  expect stop.confirm(says("lindi", 3000)) fails :already_answered
}

test "a level goes stale an hour after the driver's report, or else 12 hours after the plan" {
  expect answered(none, 3000).level_goes_stale_at() == noon + 12h
  expect answered(each(0, 3000), 3000).level_goes_stale_at() == noon + 1h
}

test "a dispute is settled once, by a third person, between the two figures" {
  var undisputed = each(answered(3000, none), answered(3000, 3000))
  expect undisputed.settle(says("control", 3000)) fails :not_disputed

  var stop = answered(2500, 1000)
  expect stop.settle(says("sipho", 2500)) fails :wrong_person
  expect stop.settle(says("thandi", 1000)) fails :wrong_person
  expect stop.settle(says("control", 999)) fails :outside_dispute
  expect stop.settle(says("control", 2501)) fails :outside_dispute
  stop.settle(says("control", 2000))
  expect stop.outcome() == (:settled, 2000, some(2000))
  expect stop.settle(says("control", 2500)) fails :already_answered
}

test "a stop that only its steward has answered takes one ruling, up to their figure" {
  var stop = planned()
  expect stop.settle(says("control", 0)) fails :not_disputed

  stop = answered(none, 2000)
  expect stop.settle(says("sipho", 2000)) fails :wrong_person
  expect stop.settle(says("thandi", 0)) fails :wrong_person
  expect stop.settle(says("control", 2001)) fails :outside_dispute
  liters: Liters = each(0, 700, 2000)
  stop.settle(says("control", liters))
  expect stop.outcome() == (:settled, liters, some(Int(liters))) and stop.held() == 0
  expect stop.settle(says("control", 1)) fails :already_answered
  expect stop.deliver(says("sipho", 2000)) fails :already_answered
}
