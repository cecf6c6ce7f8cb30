// The routes by which the control room pays contractors.
import error
import json { Json }
import time { Date }
import server/http { Request, Staff }
import server/verbs { Verbs }
import ./billing
import ./calendar
import ./money { Amount }
import ./state { database }

pub fn add_routes(edit router: http.Router<Text>) {
  router.read("GET /contractors/:id/unbilled", show_unbilled)
}

data Period is http.Query { through: Date? = none }

fn Period.last_day(self, now: Moment) -> Date {
  today = calendar.day_of(now)
  through = @through else today
  error.check(through <= today, "That day hasn't come yet.", code: "bad_days")
  through
}

data UnbilledView is Json { liters: Int, cents: Int, line_count: Int, held: Int }

fn show_unbilled(_: Staff<Text>, request: Request, id: Str, period: Period) -> UnbilledView {
  now = Clock.now()
  database.read(request, state => {
    _ = error.found(state.contractors.get(id))
    through = period.last_day(now)
    lines = billing.lines_due(state, id, through)
    Amount { liters, cents } = billing.total(lines)
    UnbilledView { liters, cents, line_count: lines.size, held: billing.held(state, id, through) }
  })
}
