// The routes for trucks, and for giving each its driver and its contractor.
import error
import json { Json }
import server/http { Created, Reply, Request, Response, SignedIn, Staff }
import server/saved_state { Tx }
import server/verbs { Verbs }
import ./access
import ./amounts { Load }
import ./named
import ./names { Name }
import ./paging { Listing, Wanted }
import ./roads { TruckSize }
import ./state { database, State, Truck }

pub fn add_routes(edit router: http.Router<Text>) {
  router.write("POST /trucks", add)
  router.read("GET /trucks", list)
  router.write("PATCH /trucks/:id", change)
  router.read("GET /me/truck", own_truck)
}

data Settings is Json {
  name: Name,
  size: TruckSize,
  capacity: Load,
  driver: Text? = none,
  in_service: Bool = true,
  contractor: Text? = none,
}

data TruckView {
  id: Text,
  name: Text,
  size: TruckSize,
  capacity: Int,
  driver: Text?,
  in_service: Bool,
  contractor: Text?,
}

TruckView is Json { writes_null = true }

fn view(id: Str, truck: Truck) -> TruckView {
  Truck { name, size, capacity, driver, in_service, contractor } = truck
  TruckView { id, name, size, capacity, driver, in_service, contractor }
}

// A truck may keep the driver that it has, even if their account is disabled.
fn check_driver(state: State, tx: Tx, id: Str, driver: Text?) {
  if driver is some(person) and state.trucks.get(id)?.driver != driver {
    access.check_active(tx, person)
    if state.truck_of(person) is not none {
      fail error.conflict("That driver already has a truck.", code: "has_truck")
    }
  }
}

fn check_contractor(state: State, contractor: Text?) {
  if contractor is some(id) {
    error.check(state.contractors.has(id), "There's no such contractor.", code: "no_contractor")
  }
}

fn save(edit state: State, tx: Tx, id: Str, settings: Settings) -> TruckView {
  Settings { name, size, capacity, driver, in_service, contractor } = settings
  truck = Truck { name, size, capacity, driver, in_service, contractor }
  named.check(state.trucks, id, truck, () => {
    check_driver(state, tx, id, driver)
    check_contractor(state, contractor)
  })

  state.trucks.put(id, truck)
  view(id, truck)
}

fn add(caller: Staff<Text>, request: Request, new: Settings) -> Response {
  database.write(request, caller, (state, tx) => {
    id = named.new_id(state.trucks, edit tx)
    Created(save(edit state, tx, id, new)).respond()
  })
}

fn list(_: Staff<Text>, request: Request, wanted: Wanted) -> Listing<TruckView> {
  database.read(request, state => {
    paging.listing(
      state.trucks.all().page(wanted.from, wanted.limit, (id, truck) => view(id, truck))
    )
  })
}

fn change(caller: Staff<Text>, request: Request, id: Str, patch: http.Patch<Settings>) -> Response {
  database.write(request, caller, (state, tx) => {
    Truck { name, size, capacity, driver, in_service, contractor } =
      error.found(state.trucks.get(id))
    new = patch.applied_to(Settings { name, size, capacity, driver, in_service, contractor })
    http.json_of(200, save(edit state, tx, id, new))
  })
}

fn own_truck(caller: SignedIn<Text>, request: Request) -> TruckView {
  database.read(request, state => {
    (id, truck) = error.found(state.truck_of(caller.id))
    view(id, truck)
  })
}
