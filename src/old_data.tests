// Opens the data that four earlier versions wrote. Each has a folder in old_data/, which is named
// for what that version didn't have yet, and a section here.
import server/scenarios { kill, move_clock, Reply, start, write_file }
import ./scene {
  add_contractor, agree, assign, expect_refusal, lines, log_in, Person, reports, says, with_server,
}

// Starts the server on these files, `age` after a scene begins, and passes `check` the control
// room.
fn with_old_data(files: [(Str, [u8])], age: Duration, check: fn(Person)) {
  with_server(() => {
    kill()
    for (name, bytes) in files { write_file("data/{name}", bytes) }
    move_clock(age)
    start([])
    check(log_in("admin"))
  })
}

// ## Before a reserve had a limit

// This was written when a reserve could still fill a tank, and every report corrected the daily
// use. Its scene began with `in_town` and took a day, so the tests open it a few seconds after
// that.
const before_reserve_limit = embed "old_data/before_reserve_limit/"

fn tank_named(control: Person, name: Str) -> Text {
  tanks = control.get("/tanks")
  for i in 0..tanks.int_at("items.size") {
    if tanks.text_at("items.{i}.name") == name { return tanks.text_at("items.{i}.id") }
  }

  panic("there's a tank with that name")
}

test "old data opens with its stops and its drivers' credit" with scenarios {
  with_old_data(before_reserve_limit, 24h + 5s, control => {
    stops = control.get("/tanks/{tank_named(control, "Corner")}/stops")
    shown = List.filled_by(stops.int_at("items.size"), i => {
      ["status", "planned", "credited"].map(field => stops.json_at("items.{i}.{field}")).join(" ")
    })

    expect shown
      == [`"on_the_way" 700 0`, `"skipped" 200 0`, `"disputed" 500 300`, `"confirmed" 1000 1000`]
    expect log_in("sipho").get("/me").int_at("credited") == 1300
    expect log_in("zodwa").get("/me").int_at("credited") == 0
  })
}

test "a skip in old data keeps its driver away" with scenarios {
  with_old_data(before_reserve_limit, 24h + 5s, control => {
    dam = control.get("/filling-points").text_at("items.0.id")
    expect_refusal(scene.ask(log_in("sipho"), dam), 409, "no_work")
    move_clock(4h)
    expect scene.ask(log_in("sipho"), dam).text_at("stops.0.tank_name") == "Corner"
  })
}

// A report halved the daily use that had just been set at one tank, and reports of 50 liters halved
// the other's. Changing a capacity replays them.
test "old reports count as they did when they were made" with scenarios {
  with_old_data(before_reserve_limit, 24h + 5s, control => {
    for (name, level, daily_use) in [("Halved", 4900, 3050), ("Dregs", 50, 1200)] {
      tank = control.patch("/tanks/{tank_named(control, name)}", `{"capacity":6000}`)
      expect tank.int_at("level") == level and tank.int_at("daily_use") == daily_use
    }
  })
}

test "a stored reserve is lowered to nine tenths, and its tank can be changed" with scenarios {
  with_old_data(before_reserve_limit, 24h + 5s, control => {
    for (name, reserve) in [("Full reserve", 4500), ("Odd size", 4499), ("Small reserve", 2000)] {
      path = "/tanks/{tank_named(control, name)}"
      expect control.get(path).int_at("reserve") == reserve
      expect control.patch(path, `{"road":"gravel"}`).int_at("reserve") == reserve
    }
  })
}

test "a daily use that was set just before the upgrade outlasts the first report" with scenarios {
  with_old_data(before_reserve_limit, 24h + 5s, control => {
    report = reports(log_in("thandi"), tank_named(control, "Raised"), 2500)
    expect report.int_at("daily_use") == 6000
  })
}

// ## Before there were contractors

// The last version without them wrote this, from `in_town` with a tank of 1,000,000 liters. One
// stop was agreed at 5,000 liters, and a second was still on its way.
const before_contractors = embed "old_data/before_contractors/"

test "stops from before contractors keep their credit, and are never billed" with scenarios {
  with_old_data(before_contractors, 1m, control => {
    (sipho, thandi) = (log_in("sipho"), log_in("thandi"))
    expect sipho.get("/me").int_at("credited") == 5000
    second = control.get("/stops?status=on_the_way").text_at("items.0.id")
    truck = sipho.get("/me/truck")
    expect truck.json_at("contractor") == "null"

    a = add_contractor(control, "A", 8550)
    assign(control, truck.text_at("id"), a)
    agree(sipho, thandi, second, 5000)
    dam = control.get("/filling-points").text_at("items.0.id")
    third = scene.ask(sipho, dam, load: 5000).text_at("stops.0.id")
    agree(sipho, thandi, third, 5000)

    statement = control.post("/contractors/{a}/statements", "\{}")
    expect statement.int_at("number") == 1 and statement.int_at("liters") == 5000
    expect lines(control, statement) == [(third, 5000, 8550, 42_750)]
    expect sipho.get("/me").int_at("credited") == 15_000
  })
}

// ## Before rates could be backdated

// The last version without `since` wrote this, on 1 March. A, at 8,550, has one stop agreed at
// 5,000 liters, and no statement. B, at 7,000, has a paid one for 5,000 liters and an unpaid one
// for 2,000.
const before_backdating = embed "old_data/before_backdating/"

// Passes `check` the control room, and the paths of A and B.
fn with_old_statements(check: fn(Person, Text, Text)) {
  with_old_data(before_backdating, 1m, control => {
    contractors = control.get("/contractors")
    (a, b) = (contractors.text_at("items.0.id"), contractors.text_at("items.1.id"))
    check(control, "/contractors/{a}", "/contractors/{b}")
  })
}

// A contractor's statements, newest first.
fn statements_of(control: Person, contractor: Str) -> List<Reply> {
  page = control.get("{contractor}/statements")
  List.filled_by(page.int_at("items.size"), i => {
    control.get("/statements/{page.text_at("items.{i}.id")}")
  })
}

// The stops on B's paid statement and on its unpaid one.
fn billed_stops(control: Person) -> (Text, Text) {
  stops = control.get("/stops?status=confirmed")
  (stops.text_at("items.1.id"), stops.text_at("items.2.id"))
}

test "old statements open with their lines, and what's unbilled is as it was" with scenarios {
  with_old_statements((control, a, b) => {
    expect control.get("{a}/unbilled").int_at("cents") == 42_750
    expect control.get("{b}/unbilled").int_at("line_count") == 0
    (paid, unpaid) = billed_stops(control)
    expect statements_of(control, b).flat_map(statement => lines(control, statement))
      == [(unpaid, 2000, 7000, 14_000), (paid, 5000, 7000, 35_000)]
    expect log_in("sipho").get("/me").int_at("credited") == 12_000
  })
}

test "a rate can be backdated to an old stop" with scenarios {
  with_old_statements((control, a, _) => {
    expect control.patch(a, `{"rate":9000,"since":"2027-03-01"}`).status() == 200
    expect control.get("{a}/unbilled").int_at("cents") == 45_000
  })
}

test "old lines keep their rate when another is backdated to their stops" with scenarios {
  with_old_statements((control, _, b) => {
    expect control.patch(b, `{"rate":7500,"since":"2027-03-01"}`).status() == 200
    expect control.post("{b}/statements", "").status() == 201
    (paid, unpaid) = billed_stops(control)
    expect statements_of(control, b).flat_map(statement => lines(control, statement)) == [
      (paid, 0, 7500, 2500),
      (unpaid, 0, 7500, 1000),
      (unpaid, 2000, 7000, 14_000),
      (paid, 5000, 7000, 35_000),
    ]
  })
}

// ## Before names had to be readable

// The last version that took any character wrote this, from `in_town`. Its tank, truck, filling
// point and contractor, and a second neighborhood, all have the same odd name. Sipho is in the
// control room. One of his stops was agreed at 1,000 liters, and Thandi alone confirmed 2,000 for
// the other. Both are on a statement that was paid with that name as its reference.
const before_readable_names = embed "old_data/before_readable_names/"
const odd_name = "a\nb"

fn first_of(control: Person, list: Str) -> Text {
  "{list}/{control.get(list).text_at("items.0.id")}"
}

test "old names and references open as they were, with their stops and credit" with scenarios {
  with_old_data(before_readable_names, 1m, control => {
    for list in ["/contractors", "/tanks", "/trucks", "/filling-points", "/neighborhoods"] {
      expect control.get(list).text_at("items.0.name") == odd_name
    }

    paid = control.get("{first_of(control, "/contractors")}/statements")
    expect paid.text_at("items.0.reference") == odd_name and paid.int_at("items.0.cents") == 25_650
    expect control.get("/stops?status=confirmed").int_at("items.size") == 2
    expect log_in("sipho").get("/me").int_at("credited") == 3000
  })
}

test "an old name blocks no other change, even if it's sent again, and can be replaced"
    with scenarios {
  with_old_data(before_readable_names, 1m, control => {
    changes = [
      ("/contractors", `"rate":9000`),
      ("/tanks", `"road":"gravel"`),
      ("/trucks", `"capacity":7000`),
      ("/filling-points", `"is_open":true`),
    ]

    for (list, change) in changes {
      for body in ["\{{change}}", `{"name":"a\nb",` + "{change}}"] {
        changed = control.patch(first_of(control, list), body)
        expect changed.text_at("name") == odd_name and changed.body.contains(change)
      }
    }

    (sipho, dam) = (log_in("sipho"), control.get("/filling-points").text_at("items.0.id"))
    round = scene.ask(sipho, dam, load: 1000)
    expect round.text_at("stops.0.tank_name") == odd_name
    agree(sipho, log_in("thandi"), round.text_at("stops.0.id"), 1000)
    expect control.post("{first_of(control, "/contractors")}/statements", "").status() == 201
    for (list, _) in changes {
      expect control.patch(first_of(control, list), `{"name":"ab"}`).text_at("name") == "ab"
    }
  })
}

test "an old stop that only its steward answered takes a ruling" with scenarios {
  with_old_data(before_readable_names, 1m, control => {
    stop = control.get("/stops?status=confirmed").text_at("items.1.id")
    expect says(control, stop, "ruling", 0).text_at("status") == "settled"
    expect control.get("{first_of(control, "/contractors")}/unbilled").int_at("cents") == -17_100
  })
}

test "an old stop bars its driver from its contractor's rate" with scenarios {
  with_old_data(before_readable_names, 1m, control => {
    reply = log_in("sipho").patch(first_of(control, "/contractors"), `{"rate":9000}`)
    expect_refusal(reply, 403, "wrong_person")
  })
}

test "an old name can't be changed to another that's odd, or given to a new row" with scenarios {
  with_old_data(before_readable_names, 1m, control => {
    expect control.patch(first_of(control, "/contractors"), `{"name":"a\nc"}`).status() == 400
    expect control.post("/contractors", `{"name":"a\nb","rate":1}`).status() == 400
  })
}
