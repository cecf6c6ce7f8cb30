# Water Tanker Rounds

An HTTP service that dispatches water tankers during an outage. It estimates how long each tank
will last, gives a driver up to four stops with amounts, takes stewards' confirmations and level
reports, shows the control room who needs water, and bills contractors' credit on statements. SPEC.md
is the brief, and NOTES.md has the finer rules.

## Running it

    stet build
    ADMIN_NAME=admin ADMIN_PASSWORD='a long password' tmp/main

It listens on 127.0.0.1:8080 and keeps its data in data/. `HOST`, `PORT` and `DATA` change those.
Data from an earlier version is upgraded as it's read, so going back to that version takes a backup.
Then, in another shell:

```sh
api() { curl -s "127.0.0.1:8080$3" -X "$2" -H "Authorization: Bearer $1" ${4:+--json "$4"}; echo; }
enter() { curl -s "127.0.0.1:8080$1" -d "name=$2&password=a+long+password"; }
field() { grep -o "\"$1\":\"[^\"]*" | tail -1 | cut -d'"' -f4; }

control=$(enter /login admin | field token)
driver=$(enter /join sipho | field token)
steward=$(enter /join thandi | field token)

# The control room sets up a tank with its steward, a filling point and a truck.
ward=$(api $control POST /neighborhoods '{"name":"Ward 9"}' | field id)
tank=$(api $control POST /tanks '{"name":"Corner","neighborhood":"'$ward'","capacity":5000,"people":120}' | field id)
dam=$(api $control POST /filling-points '{"name":"Dam","neighborhoods":["'$ward'"]}' | field id)
api $control PUT /tanks/$tank/stewards/$(api $steward GET /me | field id)
api $control POST /trucks '{"name":"ND 1","size":"medium","capacity":6000,"driver":"'$(api $driver GET /me | field id)'"}'

# The driver is told to drop 5,000 liters, but the steward only sees 4,000 arrive.
stop=$(api $driver POST /rounds '{"filling_point":"'$dam'"}' | field id)
api $driver POST /stops/$stop/delivery '{"liters":5000}'
api $steward POST /stops/$stop/confirmation '{"liters":4000}'

api $control GET '/stops?status=disputed'
api $control GET /boards/running-dry
api $control GET /boards/neighborhoods
api $driver GET /me
```

## Routes

Bodies are JSON, amounts are whole liters or cents, and `?` marks an optional field. Anyone may join,
but an account can do nothing until the control room gives it a truck or a tank. A list has `items`,
and a `next` to pass as `?from=`, with a `?limit=` of up to 200.

For at least seven days, a write that repeats an `idempotency-key` header gets its first reply again
and changes nothing, so a phone on a bad signal can retry. After that it may be done again. The first
reply may be a refusal, such as `no_work`, so use a new key to ask afresh. Joining, logging in or out
and changing a password don't go by the key: a retried join gets 409 and a retried change of password
401, even if the first one worked. If either reply is lost, log in instead, with the new password.
NOTES.md has the rarer exceptions, under Retries.

A new name or payment reference gets 400 if it has a line break, or another control or invisible
character. Letters of any alphabet are allowed, so two names can still look alike, as with a Latin and
a Cyrillic "a". Go by the id when it matters, such as before you pay a contractor.

| Everyone | |
|-|-|
| `POST /join`, `POST /login` | `name`, `password`. Returns a bearer `token` |
| `POST /logout`, `POST /password` | The second takes `password`, `new_password` |
| `GET /me` | Your `id`, and the liters that you're `credited` with |
| `GET /healthz` | Whether the server is up |

| Drivers | |
|-|-|
| `GET /me/truck`, `GET /filling-points` | |
| `POST /rounds` | Asks for work: `filling_point`, `load?`. Gets 409 `no_work` if there's none |
| `GET /me/rounds`, `GET /rounds/:id` | Your rounds, newest first |
| `POST /stops/:id/delivery` | `liters`, `note?`. Send 0 if you couldn't deliver, and you won't be sent there for four hours |

| Stewards | |
|-|-|
| `GET /me/tanks`, `GET /tanks/:id` | The estimated `level`, `daily_use` and `dry_at` |
| `GET /tanks/:id/stops` | What's coming and what came, newest first |
| `POST /stops/:id/confirmation` | `liters`, `note?`, and `level?` after the delivery |
| `POST /tanks/:id/level` | `level`. A fiftieth of the tank or less counts as 0. To correct a slip, send it again within ten minutes |

A confirmation with a `level` gets 409 `stale_level` if it comes more than an hour after the driver's
report or, while there's none, more than 12 hours after the stop was planned. Confirm without the
`level`, and then report what the tank holds now.

| The control room | |
|-|-|
| `GET /boards/running-dry` | Tanks, by when they ran dry or will |
| `GET /boards/neighborhoods?first=&last=` | Confirmed liters per person between two dates, least first. It defaults to the last 7 days, and isn't paged |
| `GET /stops?status=disputed` | Or `on_the_way`, `called_off`, `skipped`, `unconfirmed`, `confirmed`, `settled` |
| `POST /stops/:id/ruling` | `liters`, `note?`. Settles a dispute between its two figures, or a `confirmed` stop that its driver hasn't reported at 0 to the steward's. It's final, so the driver can't report afterward |
| `GET /rounds`, `POST /rounds/:id/call-off` | The control room can also read any one round or tank, and its stops |
| `GET`, `POST /neighborhoods` | `name` |
| `GET`, `POST /filling-points`, `PATCH /filling-points/:id` | `name`, `neighborhoods` that it serves, `is_open?` |
| `GET`, `POST /tanks` | `name`, `neighborhood`, `capacity`, `people`, `address?`, `road?`, `level?`, `daily_use?`. A clinic has `"kind":"clinic"` and a `reserve` of up to nine tenths of its capacity |
| `PATCH /tanks/:id` | `in_service`, or any of those but `neighborhood`, `kind` and `level` |
| `GET /tanks/:id/stewards`, `PUT`, `DELETE /tanks/:id/stewards/:person` | |
| `GET`, `POST /trucks`, `PATCH /trucks/:id` | `name`, `size`, `capacity`, `driver?`, `in_service?`, `contractor?`. Null clears a driver or a contractor |
| `GET /people`, `PATCH /people/:id` | Each person's credit. Set `is_control` or `is_disabled` |

A `paved` road takes any truck, `gravel` takes a `medium` or a `small` one but not a `large`,
`narrow` takes only a `small` one, and `closed` takes none.

## Paying contractors

Only the control room may use these. Give a truck its `contractor` before it goes out: a stop keeps
the contractor that it was planned with, and one that had none is never billed. It keeps its rate too,
unless another is backdated to it.

| | |
|-|-|
| `GET`, `POST /contractors` | `name`, and a `rate` in cents per 1,000 liters |
| `PATCH /contractors/:id` | `name?`, `rate?`, `since?`. With `since`, each of the contractor's stops that was planned on or after that day takes the rate too. Gets 400 `no_rate` if it comes without a `rate`, and `bad_days` for a future day |
| `GET /contractors/:id/unbilled?through=` | The `liters`, `cents` and `line_count` that a statement would have now, and the reported liters that are `held` until they're confirmed or settled |
| `POST /contractors/:id/statements` | Bills the stops planned by `through?`, which is today by default. Gets 409 `nothing_to_bill` if there are no lines |
| `GET /contractors/:id/statements`, `GET /statements/:id` | Newest first. Each has its `number`, `through`, `status` and totals, `issued_by` and `issued_at`, and `paid_by`, `paid_at`, `reference`, `voided_by` and `voided_at`, which are null until they apply |
| `GET /statements/:id/lines` | `stop`, `day`, `truck`, `driver`, `tank`, `liters`, `cents`, and the stop's `rate` when the statement was issued |
| `POST /statements/:id/payment` | `reference`. Gets 409 `not_issued` if it's already paid or void, as voiding does |
| `POST /statements/:id/void` | Its lines count as unbilled again. Gets 409 `not_latest` if there's a later one that isn't void |

If an answer or a ruling changes a stop's credit after it was billed, the next statement has the
difference, which may be negative. So it does if a backdated rate changes the stop's worth, in a line
of 0 liters if that's all that changed. To have one line at the right rate instead, void the statement
before it's paid, and issue it again.

It takes two people to pay a contractor: nobody may pay a statement that they issued, or issue, pay or
void one with a stop that they drove. Once someone has been given a stop of a contractor's, whatever
came of it, they may not send a `rate` for that contractor, though they may rename it. Each of these
gets 403 `wrong_person`.

## When an estimate is wrong

The service has to guess two things that nobody tells it:
- **When a truck came, if its stop had lapsed.** It's taken to have come when the stop lapsed, 12
  hours after it was planned. If it came after 14, and the steward reported 0 at 13, its water is
  taken to have been used in that hour.
- **Which load a report shows.** That's judged by size. If loads of different sizes are due at one
  tank, or the estimate was far off, a load can be missed or counted twice.

A wrong guess can put both the tank's `level` and its `daily_use` off. To put them right:
1. The steward confirms the stops whose trucks have come, and then reports the level. That mends the
   level, but not the rate, which it may put further off.
2. The control room then checks `daily_use`, and sets it with `PATCH /tanks/:id`. The next report
   leaves that rate alone. If nobody sets it, later reports correct it gradually.

## What's proved, and what isn't

The proofs are about calls that return, and take the store library's word for what it does. The rules
below also rely on three things that are only tested:
- That a route lets in everyone that it should, passes on what they sent, and shows what was saved.
- Logging in, and who may add someone to the control room or dismiss them.
- Which South African day a stop was planned on.

Proved of the planner, for whatever levels, places in the queue and water on its way it's given:
- A round has up to four stops, each at a different tank that needs water, which means that it's at
  least a tenth empty, as any clinic below its reserve is. Its drops never exceed its load, or a
  tank's room after the water on its way, and each is on a road that the truck can use.
- No reachable tank that needs water is passed over for a less urgent one. Clinics below their
  reserve come first, then the earliest place, and in a tie the one with more people.
- A stop's first share is what it lacks of its reserve, or else 100 liters. A round of under four
  stops leaves a tank waiting only if the whole load went to first shares. The whole load is used
  unless every stop is filled.
- A clinic on the round is left below its reserve only if all of the water goes to such reserves.
  Beyond its first 100 liters, none then gets a liter while one that's left short has less per person.
- Otherwise nobody gets more than their first share until every stop has had its own. Beyond it, no
  tank or clinic gets a liter while another stop with room has less per person, apart from reserves.

Proved of what the planner is given, and of what's saved:
- It's given every tank in service that the filling point serves, once, apart from those that the
  driver was found to have skipped. Each has its estimated level and its place in the queue, counting
  the water on its way. Finding the skips and adding up that water are only tested.
- A tank that has run dry keeps its place in the queue until it has been brought three hours' water,
  counting any on its way, or a steward reports that much in it. Any other tank's place is the time
  when it runs dry. Keeping count of what was brought is only tested.
- A new round's tanks and liters are the planner's answer, for the caller's own truck and a load that
  fits in it. That a driver who may have a round is given one is only tested.
- A level falls at the tank's rate of use, and reaches 0 at its dry time. A delivery adds its liters,
  up to the brim. A report sets the level, and at most halves or doubles the rate. Which events are
  applied to a tank, in what order, and the dry time of a tank that's reported empty are only tested.

Proved of deliveries:
- A stop earns nothing until an account other than its driver's confirms it. It then earns the ruling
  if there is one, or else the lower of the steward's figure and any from the driver, and never more
  than was planned. Adding up a driver's credit is only tested.
- A stop takes one figure from its driver and one confirmation from someone else, each up to what was
  planned. It takes a confirmation of 0 only once the driver has reported, and no report after a ruling.
- A stop is disputed exactly when its two figures differ and there's no ruling. It then takes a ruling
  between them. One that only its steward has answered takes a ruling from 0 to their figure. No other
  stop takes one, and it has to come from a third person.

Proved of billing:
- A stop's worth is its credited liters at its backdated rate, or else the one that it was planned
  with, to the nearest cent, halves up.
- A stop's `held` liters are those that its driver reported beyond its credit, until there's a
  ruling. Adding them up is only tested.
- Backdating gives the rate to every stop that was planned with that contractor on or after that day,
  and to no other.
- A line is worked out as its stop's credit and worth, less what's already billed for it. That a
  statement is saved with those lines, and misses no stop, is checked on every change. Adding up
  what's already billed is only tested.
- In the control room, only a waiting statement's issuer and its drivers are refused when they pay it.
  Voiding it is refused only to its drivers, or if there's a later one that isn't void. That it's then
  marked paid or void is only tested.

Proved for every route and job:
- Only a stop's driver reports it, only its tank's steward confirms it and only the control room
  settles it, each once.
- A confirmation doesn't move its tank's `reported_at`, as a level would, if it comes more than an hour
  after the driver's report or, with none, more than 12 hours after the plan. That a level is taken
  until then is only tested.
- When a round is planned, its truck can use the road to each stop. A plan never changes afterward,
  even if a road is closed.
- Only the control room changes neighborhoods, filling points, trucks, contractors, statements, stewards
  or a tank's details, and only a tank's steward changes its `reported_at`. Who may change its level,
  rate of use or capacity is checked on every change, and not proved.
- Each new reference, and each new name but an account's, has passed the check for characters that
  can't be read. Which characters that check refuses is only tested.
- A stop is planned with its truck's contractor, at that contractor's rate.
- Only the control room backdates a stop's rate, and only to the one that the stop's own contractor
  then has. A change that does so leaves every round, stop and tank as it was.
- A new statement takes its contractor's next number. Its number, lines and totals never change, and
  it's paid or voided only once. It's never voided while there's a later one that isn't void.
- No account pays a statement that it issued, or issues, pays or voids one with a line for a stop it
  drove.
- No account that has been given a stop of a contractor's changes that contractor's rate, or backdates
  one to any of its stops. That anyone else in the control room may is only tested.

Checked on every change, before it's saved, and not proved:
- A new round fits in its truck, and in its tanks with all the water that's on its way.
- A reserve is at most nine tenths of its tank.
- Every answer about a stop is passed on to its tank's estimate, though what that does to the level
  is only tested. Nothing else moves an estimate but its steward's report, or a capacity or rate of
  use that the control room sets.
- A new statement's lines are all for its contractor's stops, planned by its day, have their stops'
  rates, and add up to its totals. It leaves each such stop billed for exactly its credit and its
  worth. Voiding a statement makes all of its lines unbilled again.

Only tested:
- That the water below the tap counts as 0, that a replaced report leaves no trace, and that a new
  rate outlasts the next report.
- How a report corrects the rate of use, and how deliveries that are heard of late, or corrected, fit
  among reports. Drawn histories, including busy weeks, are compared with a plain model, and with a
  true tank whose trucks all bring the same load.
- That a tank holds the liters that were confirmed within a week, however many trucks came.
- The totals, the boards and the 12-hour lapse. Drawn days on the whole server are compared with a
  ledger that works out every level, dry time, drop and credit for itself.
- What the billing routes show. Drawn weeks of answers, new and backdated rates, statements, payments
  and voids are compared with plain books.
- That a refused request to change a contractor changes nothing, and that a write which is repeated
  within seven days gets its first reply and changes nothing.
- Who may see what, though the checks for reading one tank or one round are proved. A dispute is
  hidden from other drivers and stewards, except that a driver's next drop shows a tank's room.
- What survives a crash or an upgrade, and requests that arrive together.

With the largest city, of 10,000 tanks, a round takes about 10 ms to plan at first, and 20 to 50 ms
once each tank has had two dozen deliveries. A statement takes about 0.2 s to issue or void with 12,000
lines, and 3 to 5 s with 160,000, and other writes wait for it. One that's too large to save in
10 s is refused, and can be issued in parts with `through`. Backdating a rate takes about 0.1 s for
12,000 stops and 1.5 s for 160,000, and has the same 10 s.
