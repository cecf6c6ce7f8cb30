// Helpers for the tests that run the real server on a simulated network, disk and clock.
import json
import server/scenarios { anonymous, as_user, Reply, TestClient }
import ./main
import ./roads { Road }

pub fn with_server(scene: fn()) {
  scenarios.run(main.main, settings: ["ADMIN_NAME=admin", "ADMIN_PASSWORD=admin password"], scene)
}

pub data Person { id: Text, client: TestClient }

pub fn Person.get(self, path: Str) -> Reply { @client.get(path) }
pub fn Person.post(self, path: Str, body: Str) -> Reply { @client.post(path, body) }
pub fn Person.put(self, path: Str, body: Str) -> Reply { @client.put(path, body) }
pub fn Person.patch(self, path: Str, body: Str) -> Reply { @client.patch(path, body) }
pub fn Person.delete(self, path: Str) -> Reply { @client.delete(path) }

fn enter(path: Str, name: Str) -> Person {
  reply = anonymous().post(path, "name={name}&password={name}+password", :form)
  Person { id: reply.text_at("id"), client: as_user(name).with_login(reply) }
}

pub fn join(name: Str) -> Person { enter("/join", name) }
pub fn log_in(name: Str) -> Person { enter("/login", name) }

pub fn with_key(person: Person, key: Str) -> Person {
  Person { ..person, client: person.client.with_header("idempotency-key", key) }
}

pub fn add_to_control(control: Person, person: Person) {
  expect control.patch("/people/{person.id}", `{"is_control":true}`).status() == 200
}

// Returns the id of what a request has just made.
pub fn created(reply: Reply) -> Text {
  expect reply.status() == 201
  reply.text_at("id")
}

pub fn expect_refusal(reply: Reply, status: Int, code: Str) {
  expect reply.status() == status
  expect reply.text_at("error") == code
}

pub fn add_neighborhood(control: Person, name: Str) -> Text {
  created(control.post("/neighborhoods", json.object().put("name", name).finish()))
}

// Adds a clinic if there's a `reserve` above 0, and otherwise a street tank. By default it uses 100
// liters an hour. Whatever is none isn't sent, and is left to the server.
pub fn add_tank(
  control: Person,
  neighborhood: Str,
  name: Str,
  people: Int = 100,
  capacity: Int = 5000,
  daily_use: Int? = 2400,
  level: Int? = none,
  reserve: Int? = none,
  road: Road? = none,
) -> Text {
  var tank = json.object().put("name", name).put("neighborhood", neighborhood)
  tank = tank.put("people", people).put("capacity", capacity)
  if daily_use is some(liters) { tank = tank.put("daily_use", liters) }
  if level is some(liters) { tank = tank.put("level", liters) }
  if road is some(way) { tank = tank.put("road", way.name) }
  if reserve is some(liters) {
    tank = tank.put("reserve", liters).put("kind", if liters > 0 { "clinic" } else { "street" })
  }

  created(control.post("/tanks", tank.finish()))
}

pub fn appoint(control: Person, tank: Str, steward: Person) {
  expect control.put("/tanks/{tank}/stewards/{steward.id}", "").status() == 204
}

pub fn add_truck(control: Person, name: Str, driver: Person, capacity: Int = 6000) -> Text {
  truck = json.object().put("name", name).put("size", "medium").put("capacity", capacity)
  created(control.post("/trucks", truck.put("driver", driver.id).finish()))
}

pub fn add_contractor(control: Person, name: Str, rate: Int) -> Text {
  created(control.post("/contractors", json.object().put("name", name).put("rate", rate).finish()))
}

// Gives a truck to a contractor, or to none.
pub fn assign(control: Person, truck: Str, contractor: Text?) {
  body = `{"contractor":` + "{json.encode(contractor)}}"
  expect control.patch("/trucks/{truck}", body).json_at("contractor") == json.encode(contractor)
}

pub fn add_filling_point(control: Person, name: Str, neighborhoods: List<Text>) -> Text {
  point = json.object().put("name", name).put("neighborhoods", neighborhoods)
  created(control.post("/filling-points", point.finish()))
}

// One neighborhood with one empty tank, "Corner". Thandi is its steward, and Sipho has a truck.
pub data Town {
  control: Person,
  hill: Text,
  dam: Text,
  tank: Text,
  truck: Text,
  thandi: Person,
  sipho: Person,
}

pub fn in_town(scene: fn(Town)) {
  with_server(() => {
    (control, thandi, sipho) = (log_in("admin"), join("thandi"), join("sipho"))
    hill = add_neighborhood(control, "Hill")
    dam = add_filling_point(control, "Dam", [hill])
    tank = add_tank(control, hill, "Corner")
    appoint(control, tank, thandi)
    scene(Town {
      control,
      hill,
      dam,
      tank,
      truck: add_truck(control, "ND 1", sipho),
      thandi,
      sipho,
    })
  })
}

pub fn Town.hire(self, name: Str, capacity: Int = 6000) -> Person {
  driver = join(name)
  _ = add_truck(@control, name, driver, capacity)
  driver
}

pub fn Town.ask(self, driver: Person, load: Int? = none) -> Reply { ask(driver, @dam, load) }

pub fn ask(driver: Person, filling_point: Str, load: Int? = none) -> Reply {
  var body = json.object().put("filling_point", filling_point)
  if load is some(liters) { body = body.put("load", liters) }
  driver.post("/rounds", body.finish())
}

// A round's stops, as in "Clinic 2000, Corner 1000".
pub fn drops(round: Reply) -> Text {
  List
    .filled_by(round.int_at("stops.size"), i => {
      "{round.text_at("stops.{i}.tank_name")} {round.int_at("stops.{i}.planned")}"
    })
    .join(", ")
}

// Sends Sipho out with this load, and returns the id of his first stop.
pub fn Town.plan_stop(self, load: Int) -> Text { @ask(@sipho, load).text_at("stops.0.id") }

pub fn Town.tank_has(self, field: Str) -> Int { @control.get("/tanks/{@tank}").int_at(field) }

pub fn Town.water(self) -> (Int, Int) { level_and_daily_use(@control.get("/tanks/{@tank}")) }

// Sends someone's answer about a stop, which is a "delivery", a "confirmation" or a "ruling".
pub fn says(
  person: Person,
  stop: Str,
  answer: Str,
  liters: Int,
  level: Int? = none,
  note: Text? = none,
) -> Reply {
  var body = json.object().put("liters", liters)
  if level is some(seen) { body = body.put("level", seen) }
  if note is some(text) { body = body.put("note", text) }
  person.post("/stops/{stop}/{answer}", body.finish())
}

// The driver and the steward both give this figure.
pub fn agree(driver: Person, steward: Person, stop: Str, liters: Int) {
  expect says(driver, stop, "delivery", liters).status() == 200
  expect says(steward, stop, "confirmation", liters).status() == 200
}

pub fn reports(steward: Person, tank: Str, level: Int) -> Reply {
  steward.post("/tanks/{tank}/level", json.object().put("level", level).finish())
}

pub fn level_and_daily_use(tank: Reply) -> (Int, Int) {
  (tank.int_at("level"), tank.int_at("daily_use"))
}

// ## Billing

// Passes `scene` a town with room for many loads, and the contractor that its truck is hired from.
pub fn with_contractor(scene: fn(Town, Text)) {
  in_town(town => {
    expect town.control.patch("/tanks/{town.tank}", `{"capacity":1000000}`).status() == 200
    contractor = add_contractor(town.control, "A", 8550)
    assign(town.control, town.truck, contractor)
    scene(town, contractor)
  })
}

// Plans a stop for 5,000 liters, at which both sides give this figure.
pub fn Town.agreed_stop(self, liters: Int) -> Text {
  stop = @plan_stop(5000)
  agree(@sipho, @thandi, stop, liters)
  stop
}

// Liters, cents and lines.
pub fn totals(reply: Reply) -> (Int, Int, Int) {
  (reply.int_at("liters"), reply.int_at("cents"), reply.int_at("line_count"))
}

pub fn Town.unbilled(self, contractor: Str, through: Str = "") -> Reply {
  @control.get("/contractors/{contractor}/unbilled?through={through}")
}

pub fn Town.issue(self, contractor: Str, through: Text? = none) -> Reply {
  body = if through is some(day) { json.object().put("through", day) } else { json.object() }
  @control.post("/contractors/{contractor}/statements", body.finish())
}

pub fn path_of(statement: Reply) -> Text { "/statements/{statement.text_at("id")}" }

// Each line's stop, liters, rate and cents.
pub fn lines(control: Person, statement: Reply) -> List<(Text, Int, Int, Int)> {
  page = control.get("{path_of(statement)}/lines")
  List.filled_by(page.int_at("items.size"), i => {
    figures = ["liters", "rate", "cents"].map(field => page.int_at("items.{i}.{field}"))
    (page.text_at("items.{i}.stop"), figures[0], figures[1], figures[2])
  })
}

// Someone else in the control room.
pub fn Town.add_clerk(self) -> Person {
  clerk = join("nomsa")
  add_to_control(@control, clerk)
  clerk
}

pub fn pays(payer: Person, statement: Reply, reference: Str = "EFT 1042") -> Reply {
  payer.post("{path_of(statement)}/payment", json.object().put("reference", reference).finish())
}

pub fn Town.void(self, statement: Reply) -> Reply { @control.post("{path_of(statement)}/void", "") }

pub fn Town.credit(self) -> Int { @sipho.get("/me").int_at("credited") }
