import server/scenarios { move_clock, Reply }
import ./scene { add_neighborhood, add_tank, appoint, in_town, says }

fn names(board: Reply) -> List<Text> {
  List.filled_by(board.int_at("items.size"), i => board.text_at("items.{i}.name"))
}

test "a tank heads the running-dry board until its water has arrived" with scenarios {
  in_town(town => {
    stop = town.plan_stop(3000)
    move_clock(1h)
    _ = add_tank(town.control, town.hill, "Full", level: 5000)
    _ = add_tank(town.control, town.hill, "Flooded", level: 500, road: :closed)
    burst = add_tank(town.control, town.hill, "Burst")
    _ = town.control.patch("/tanks/{burst}", `{"in_service":false}`)
    expect names(town.control.get("/boards/running-dry")) == ["Corner", "Flooded", "Full"]

    _ = says(town.sipho, stop, "delivery", 3000)
    board = town.control.get("/boards/running-dry?limit=2")
    expect names(board) == ["Flooded", "Corner"] and board.int_at("items.1.unconfirmed") == 3000
    expect names(town.control.get("/boards/running-dry?from={board.text_at("next")}")) == ["Full"]

    _ = says(town.thandi, stop, "confirmation", 3000)
    expect town.tank_has("unconfirmed") == 0
  })
}

test "liters per person counts what's confirmed at street tanks, on the day it was sent"
    with scenarios {
  in_town(town => {
    _ = add_neighborhood(town.control, "Empty")
    _ = add_tank(town.control, add_neighborhood(town.control, "Vlei"), "Vlei")
    _ = add_tank(town.control, town.hill, "Full", people: 200, level: 5000)
    clinic = add_tank(town.control, town.hill, "Clinic", reserve: 2000)
    appoint(town.control, clinic, town.thandi)
    round = town.ask(town.sipho)
    (at_clinic, at_corner) = (round.text_at("stops.0.id"), round.text_at("stops.1.id"))
    _ = says(town.sipho, at_corner, "delivery", 2000)
    expect town.control.get("/boards/neighborhoods").int_at("items.0.liters") == 0

    move_clock(24h)
    _ = says(town.thandi, at_corner, "confirmation", 2000)
    _ = says(town.thandi, at_clinic, "confirmation", 4000)
    week = town.control.get("/boards/neighborhoods")
    expect names(week) == ["Vlei", "Hill", "Empty"]
    expect week.body.contains(
      `"people":300,"liters":2000,"liters_per_person":6.7,"liters_per_person_per_day":1.0,"clinic_liters":4000`
    )
    expect week.json_at("items.2.liters_per_person") == "null"
    expect town.control.get("/boards/neighborhoods?first=2027-03-02").int_at("items.0.liters") == 0

    for days in ["first=2027-03-03", "first=2026-03-01", "last=0000-01-01"] {
      expect town.control.get("/boards/neighborhoods?{days}").status() == 400
    }
  })
}
