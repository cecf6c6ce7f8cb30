// The routes that show people and their credit, and by which the control room manages them.
import error
import json { Json }
import server/http { Request, Response, SignedIn, Staff }
import server/members { Member }
import server/verbs { Verbs }
import ./paging { Listing, Wanted }
import ./state { control_role, database, State }

pub fn add_routes(edit router: http.Router<Text>) {
  router.read("GET /me", me)
  router.read("GET /people", list)
  router.write("PATCH /people/:id", change)
}

// `credited` is all the liters that they've been credited with as a driver.
data PersonView is Json { id: Text, name: Text, is_control: Bool, is_disabled: Bool, credited: Int }

fn view(state: State, member: Member) -> PersonView {
  PersonView {
    id: member.id,
    name: member.name,
    is_control: member.role >= control_role,
    is_disabled: member.disabled,
    credited: state.stops.sum_by(it => it.credited, member.id),
  }
}

fn me(caller: SignedIn<Text>, request: Request) -> PersonView {
  member = database.members().get(caller.id) else panic("accounts are never removed")
  database.read(request, state => view(state, member))
}

fn list(_: Staff<Text>, request: Request, wanted: Wanted) -> Listing<PersonView> {
  page = database.members().list(wanted.from, wanted.limit)
  database.read(request, state => {
    Listing { items: page.items.map(member => view(state, member)), next: page.next }
  })
}

data Changes { is_control: Bool? = none, is_disabled: Bool? = none }
Changes is Json { null_is_none = false }

// The library only lets a caller change someone of a lower role, so it takes the admin to dismiss
// someone from the control room.
fn change(caller: Staff<Text>, request: Request, id: Str, changes: Changes) -> Response {
  database.write(request, caller, (state, tx) => {
    _ = error.found(tx.members.get(id))
    permission = members.as_staff(caller)
    match changes.is_disabled {
      some(true) => members.disable(edit tx, id, permission, database)
      some(false) => members.enable(edit tx, id, permission, database)
      none => {}
    }

    if changes.is_control is some(is_control) {
      members.set_role(edit tx, id, if is_control { control_role } else { 0 }, permission, database)
      if not is_control { tx.withhold_stored_responses(id) }
    }

    http.json_of(200, view(state, tx.members.get(id) else panic("it was found above")))
  })
}
