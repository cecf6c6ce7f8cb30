// Writes that are sent again under their idempotency key, days after their reply was lost.
import server/scenarios { kill, move_clock, start }
import ./scene {
  add_contractor, agree, assign, drops, in_town, level_and_rate, log_in, reports, with_key,
}

test "a report that's retried days later doesn't refill its tank" with scenarios {
  in_town(town => {
    agree(town.sipho, town.thandi, town.plan_stop(5000), 5000)
    phone = with_key(town.thandi, "k1")
    first = reports(phone, town.tank, 5000)

    move_clock(49h)
    kill()
    start([])
    expect reports(phone, town.tank, 5000).body == first.body
    expect level_and_rate(town.control.get("/tanks/{town.tank}")) == (100, 2400)
    expect drops(town.ask(town.sipho)) == "Corner 4900"

    move_clock(167h - 49h)
    expect reports(phone, town.tank, 5000).body == first.body
    expect level_and_rate(town.control.get("/tanks/{town.tank}")) == (0, 2400)
  })
}

test "a mistyped rate that's retried a day later doesn't undo its correction" with scenarios {
  in_town(town => {
    a = add_contractor(town.control, "A", 8550)
    assign(town.control, town.truck, a)
    agree(town.sipho, town.thandi, town.plan_stop(5000), 5000)
    (keyed, path) = (with_key(log_in("admin"), "k1").client, "/contractors/{a}")
    slip = `{"rate":855,"since":"2027-03-01"}`
    first = keyed.patch(path, slip)
    expect first.int_at("rate") == 855
    expect town.control.patch(path, `{"rate":8550,"since":"2027-03-01"}`).status() == 200

    move_clock(25h)
    expect keyed.patch(path, slip).body == first.body
    expect town.control.get("/contractors").int_at("items.0.rate") == 8550
    expect town.control.get("{path}/unbilled").int_at("cents") == 42_750
  })
}

test "a refused request for work that's retried later holds no room in a tank" with scenarios {
  in_town(town => {
    _ = reports(town.thandi, town.tank, 5000)
    phone = with_key(town.sipho, "k1")
    expect town.ask(phone).contains("no_work")

    move_clock(12h)
    expect town.ask(phone).contains("no_work")
    expect town.tank_has("on_the_way") == 0
    expect drops(town.ask(with_key(town.sipho, "k2"))) == "Corner 1200"
  })
}
