// The routes by which the control room pays contractors.
import error
import json { Json }
import time { Date }
import server/http { Created, Reply, Request, Response, Staff }
import server/verbs { Verbs }
import ./billing
import ./calendar
import ./money { Amount }
import ./names { Reference }
import ./paging { Listing, Wanted }
import ./state { database, State }
import ./statement { Line, Statement }

pub fn add_routes(edit router: http.Router<Text>) {
  router.read("GET /contractors/:id/unbilled", show_unbilled)
  router.read("GET /contractors/:id/statements", list)
  router.read("GET /statements/:id", show)
  router.read("GET /statements/:id/lines", list_lines)

  // Each goes through all of a statement's lines in one change. With the usual second, one of some
  // 50,000 lines might be issued and then take too long to void.
  router.with(http.Options { cpu: 10s }, group => {
    group.write("POST /contractors/:id/statements", issue)
    group.write("POST /statements/:id/payment", pay)
    group.write("POST /statements/:id/void", void)
  })
}

fn last_day(wanted: Date?, now: Moment) -> Date {
  through = wanted else calendar.day_of(now)
  calendar.check_has_come(through, now)
  through
}

data Period is http.Query { through: Date? = none }
data UnbilledView is Json { liters: Int, cents: Int, line_count: Int, held: Int }

fn show_unbilled(_: Staff<Text>, request: Request, id: Str, period: Period) -> UnbilledView {
  now = Clock.now()
  database.read(request, state => {
    _ = error.found(state.contractors.get(id))
    through = last_day(period.through, now)
    lines = billing.lines_due(state, id, through)
    Amount { liters, cents } = money.total(lines.map(line => line.amount))
    UnbilledView { liters, cents, line_count: lines.size, held: billing.held(state, id, through) }
  })
}

data StatementView {
  id: Text,
  contractor: Text,
  number: Int,
  through: Date,
  status: Text,
  liters: Int,
  cents: Int,
  line_count: Int,
  issued_by: Text,
  issued_at: Moment,
  paid_by: Text? = none,
  paid_at: Moment? = none,
  reference: Text? = none,
  voided_by: Text? = none,
  voided_at: Moment? = none,
}

StatementView is Json { writes_null = true }

fn view(id: Str, statement: Statement) -> StatementView {
  Statement { contractor, number, through, total, line_count, issued, status } = statement
  shown = StatementView {
    id,
    contractor,
    number,
    through,
    status: "issued",
    liters: total.liters,
    cents: total.cents,
    line_count,
    issued_by: issued.person,
    issued_at: issued.at,
  }

  match status {
    :issued => shown
    :paid(by, reference) => StatementView {
      ..shown,
      status: "paid",
      paid_by: by.person,
      paid_at: by.at,
      reference,
    }
    :void(by) => StatementView { ..shown, status: "void", voided_by: by.person, voided_at: by.at }
  }
}

fn view_saved(state: State, id: Str) -> StatementView {
  view(id, state.statements.get(id) else panic("it has just been saved"))
}

data NewStatement is Json { through: Date? = none }

// Its only field is optional, so the body may be left out.
fn issue(
  caller: Staff<Text>,
  request: Request,
  id: Str,
  body: http.Body,
  sent: http.Later<NewStatement>,
) -> Response {
  new = if body.bytes.is_empty() { NewStatement {} } else { sent.read() }
  database.write(request, caller, (state, tx) => {
    _ = error.found(state.contractors.get(id))
    issued = billing.issue(edit state, edit tx, id, last_day(new.through, tx.now))
    Created(view_saved(state, issued)).respond()
  })
}

fn list(_: Staff<Text>, request: Request, id: Str, wanted: Wanted) -> Listing<StatementView> {
  database.read(request, state => {
    _ = error.found(state.contractors.get(id))
    rows = state.statements.all_with_key(it => it.contractor, id).reversed()
    paging.listing(rows.page(wanted.from, wanted.limit, (key, statement) => view(key, statement)))
  })
}

fn show(_: Staff<Text>, request: Request, id: Str) -> StatementView {
  database.read(request, state => view(id, error.found(state.statements.get(id))))
}

data LineView is Json {
  stop: Text,
  day: Date,
  truck: Text,
  driver: Text,
  tank: Text,
  liters: Int,
  rate: Int,
  cents: Int,
}

fn view_line(state: State, stop: Str, line: Line) -> LineView {
  plan = state.stop(stop).plan
  LineView {
    stop,
    day: plan.day(),
    truck: plan.truck,
    driver: plan.driver,
    tank: plan.tank,
    liters: line.amount.liters,
    rate: line.rate else plan.hire?.rate else panic("only a contractor's stops are billed"),
    cents: line.amount.cents,
  }
}

fn list_lines(_: Staff<Text>, request: Request, id: Str, wanted: Wanted) -> Listing<LineView> {
  database.read(request, state => {
    _ = error.found(state.statements.get(id))
    rows = state.lines.all().under(id)
    paging.listing(
      rows.page(wanted.from, wanted.limit, ((_, stop), line) => view_line(state, stop, line))
    )
  })
}

data Payment is Json { reference: Reference }

fn pay(caller: Staff<Text>, request: Request, id: Str, payment: http.Later<Payment>) -> Response {
  database.write(request, caller, (state, tx) => {
    // The body is read later, so that the statement's refusals come before a bad reference's.
    statement = billing.waiting_statement(state, id)
    reference = payment.read().reference
    names.check_new(reference, field: "reference")
    billing.pay(edit state, tx, id, statement, reference)
    http.json_of(200, view_saved(state, id))
  })
}

fn void(caller: Staff<Text>, request: Request, id: Str) -> Response {
  database.write(request, caller, (state, tx) => {
    billing.void(edit state, tx, id)
    http.json_of(200, view_saved(state, id))
  })
}
