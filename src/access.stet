// Who may do what, apart from the routes that are only for the control room, which take a `Staff`
// caller. A row that someone may not see gets 404, as if it didn't exist.
import error
import server/http { SignedIn }
import server/saved_state { Tx }
import ./state { control_role, Round, State, Truck }
import ./statement { Statement }
import ./stop { Stop }
import ./tank { Tank }

fn is_control(caller: SignedIn<Text>) -> Bool { caller.role >= control_role }

pub fn tank_to_see(state: State, caller: SignedIn<Text>, id: Str) -> Tank {
  claim succeeds
    == (state.tanks.row(id) is not none
      and (caller.role >= control_role or state.stewards.row((id, caller.id)) is not none))

  if not is_control(caller) and not state.is_steward(caller.id, id) { fail error.not_found() }
  error.found(state.tanks.get(id))
}

// Not even the control room speaks for a tank, unless they're among its stewards.
pub fn tank_to_speak_for(state: State, tx: Tx, id: Str) -> Tank {
  claim if succeeds { state.is_steward(tx.user_id, id) }

  if not state.is_steward(tx.user_id, id) { fail error.not_found() }
  error.found(state.tanks.get(id))
}

pub fn check_may_see_filling_points(state: State, caller: SignedIn<Text>) {
  if not is_control(caller) and state.truck_of(caller.id) is none { fail no_truck() }
}

// Returns the caller's truck and its id.
pub fn truck_to_drive(state: State, tx: Tx) -> (Text, Truck) {
  claim if succeeds {
    state.trucks.row(result.0) == result.1 and result.1.driver == tx.user_id and result.1.in_service
  }

  (id, truck) = state.truck_of(tx.user_id) else fail no_truck()
  if not truck.in_service {
    fail error.conflict("Your truck is out of service.", code: "out_of_service")
  }

  (id, truck)
}

pub fn round_to_see(state: State, caller: SignedIn<Text>, id: Str) -> Round {
  claim succeeds
    == (state.rounds.row(id) is some(found)
      and (caller.role >= control_role or found.driver == caller.id))

  round = error.found(state.rounds.get(id))
  if not is_control(caller) and round.driver != caller.id { fail error.not_found() }
  round
}

// A driver can still report a stop after they've lost their truck.
pub fn stop_to_deliver(state: State, tx: Tx, id: Str) -> Stop {
  stop = error.found(state.stops.get(id))
  if stop.plan.driver != tx.user_id { fail error.not_found() }
  stop
}

pub fn stop_to_confirm(state: State, tx: Tx, id: Str) -> Stop {
  stop = error.found(state.stops.get(id))
  if not state.is_steward(tx.user_id, stop.plan.tank) { fail error.not_found() }
  stop
}

pub fn check_may_set_rate(state: State, tx: Tx, contractor: Text) {
  claim succeeds != state.has_driven_for(tx.user_id, contractor)

  if state.has_driven_for(tx.user_id, contractor) {
    fail error.forbidden("You've driven for this contractor.", code: "wrong_person")
  }
}

// Nobody issues, pays or voids a statement for their own driving.
pub fn check_drove_none(state: State, tx: Tx, stops: [Text]) {
  claim succeeds == every id in stops { state.stops.row(id)?.plan.driver != tx.user_id }

  if stops.any(id => state.stop(id).plan.driver == tx.user_id) {
    fail error.forbidden("You drove one of this statement's stops.", code: "wrong_person")
  }
}

pub fn check_may_pay(state: State, tx: Tx, id: Str, statement: Statement) {
  if statement.issued.person == tx.user_id {
    fail error.forbidden(
      "Someone else has to pay a statement that you issued.",
      code: "wrong_person",
    )
  }

  check_drove_none(state, tx, state.stops_on(id))
}

fn no_truck() -> error.Error {
  error.forbidden("You haven't been given a truck.", code: "no_truck")
}

// Fails unless this is someone who can be given a tank or a truck.
pub fn check_active(tx: Tx, member_id: Str) {
  if tx.members.get(member_id)?.disabled != false {
    fail error.bad_request("Nobody with that id can log in.", code: "no_person")
  }
}
