# Water Tanker Rounds

During a long water outage, a municipality hires tankers to fill street tanks and clinics. This HTTP
service decides where each load goes. It estimates how long each tank will last, and gives a driver
who asks for work a *round* of up to four *stops*, with the liters to drop at each. A tank's local
*stewards* confirm what arrived and report its level. The *control room* sees who will run dry next,
settles disputes, and pays the trucks' contractors for the liters that were confirmed.

SPEC.md is the owner's brief, NOTES.md has the finer rules, and AGENTS.md says where things are in
the code.

## Running it

Build the server and start it:

    stet build
    ADMIN_NAME=admin ADMIN_PASSWORD='a long password' tmp/main

It listens on 127.0.0.1:8080 and keeps its data in data/. Set `HOST`, `PORT` or `DATA` to change
those. Data from an earlier version is upgraded as it's read, so going back to that version takes a
backup.

### A first round

With the server running on an empty data folder, run this in bash. It sets up one tank and one truck,
sends the truck out, and has the driver and the steward disagree about what arrived.

```sh
api() {
  curl -s -X "$2" "127.0.0.1:8080$3" -H "Authorization: Bearer $1" \
    -H 'Content-Type: application/json' ${4:+-d "$4"}
}
enter() { curl -s "127.0.0.1:8080$1" -d "name=$2&password=a+long+password"; }
field() { grep -o "\"$1\":\"[^\"]*" | tail -1 | cut -d'"' -f4; }
show() { printf '%s. %s\n\n' "$1" "$2"; }

# The admin logs in, and a driver and a steward join.
control=$(enter /login admin | field token)
driver=$(enter /join sipho | field token)
steward=$(enter /join thandi | field token)

# The control room adds an empty tank with its steward, a filling point, and a truck with its driver.
ward=$(api $control POST /neighborhoods '{"name":"Ward 9"}' | field id)
tank=$(api $control POST /tanks '{"name":"Corner","neighborhood":"'$ward'","capacity":5000,"people":120}' | field id)
api $control PUT /tanks/$tank/stewards/$(api $steward GET /me | field id)
dam=$(api $control POST /filling-points '{"name":"Dam","neighborhoods":["'$ward'"]}' | field id)
sipho=$(api $driver GET /me | field id)
api $control POST /trucks '{"name":"ND 1","size":"medium","capacity":6000,"driver":"'$sipho'"}' > /dev/null

# The driver asks for work, and both sides then say what was delivered.
round=$(api $driver POST /rounds '{"filling_point":"'$dam'"}')
stop=$(echo "$round" | field id)
show 1 "$round"
show 2 "$(api $driver POST /stops/$stop/delivery '{"liters":5000}')"
show 3 "$(api $steward POST /stops/$stop/confirmation '{"liters":4000}')"

# The control room looks at its boards, and settles the dispute.
show 4 "$(api $control GET /boards/running-dry)"
show 5 "$(api $control GET /boards/neighborhoods)"
show 6 "$(api $control POST /stops/$stop/ruling '{"liters":4500}')"
show 7 "$(api $driver GET /me)"
```

It prints seven replies. Here is what to look for in each:
1. The round has `"load":6000` but `"planned":5000`, since that's all that Corner has room for.
2. The stop is `"unconfirmed"`, with `"credited":0`. A driver earns nothing on their own word.
3. The stop is `"disputed"`, with `"credited":4000`, which is the lower of the two figures.
4. Corner has `"level":4000`, by its steward's figure, and `"daily_use":3000`, which is 25 liters for
   each of its people. So its `dry_at` is 32 hours away.
5. Ward 9 has had `"liters":4000`, which is `"liters_per_person":33.3`.
6. The stop is `"settled"`, with `"credited":4500`.
7. The driver's own total is `"credited":4500`.

### Checking it

`stet prove` proves the claims, and `stet test` runs the tests in a few minutes. A change has to pass
`stet prove --thorough` and `stet test --thorough --scripts`, which can take half an hour.

## Routes

Bodies are JSON, and amounts are whole liters or cents. A list comes a page at a time, in `items`. To
get the following page, pass its `next` as `?from=`. A page has 50 items, or up to 200 with `?limit=`.
A refusal has a code in `error`, and a `message` for people.

### Everyone

Anyone may join, but an account can do nothing until the control room gives it a truck or a tank.

| Route | What it does |
|-|-|
| `POST /join`, `POST /login` | Send a `name` and a `password`. The reply has a `token`, to send as a bearer token with every other request. |
| `POST /logout` | This ends the session whose token you send, and no other. |
| `POST /password` | Send your `password` and a `new_password`. Your sessions end, and the reply has a new token. |
| `GET /me` | This shows your `id`, and the liters that you're `credited` with. |
| `GET /healthz` | This says whether the server is up. |

### Drivers

| Route | What it does |
|-|-|
| `GET /me/truck`, `GET /filling-points` | These show your truck, and the places where it can load. |
| `POST /rounds` | Ask for work by sending the id of your `filling_point`, and a `load` if the truck won't be full. You get a round, or 409 `no_work` if no tank in your reach needs water. |
| `GET /me/rounds`, `GET /rounds/:id` | These show your rounds, newest first, or just one. |
| `POST /stops/:id/delivery` | Report the `liters` that you dropped, with a `note` if you like. Send 0 if you couldn't deliver. That's a *skip*, and you won't be sent to that tank for four hours. |

A stop that nobody answers for 12 hours *lapses*. Its water no longer counts as on its way, so that
another truck can be sent.

### Stewards

| Route | What it does |
|-|-|
| `GET /me/tanks`, `GET /tanks/:id` | These show your tanks, each with its estimated `level`, its `daily_use`, and the time when it runs dry, in `dry_at`. |
| `GET /tanks/:id/stops` | This lists what's coming and what came, newest first. |
| `POST /stops/:id/confirmation` | Confirm the `liters` that arrived. You may add a `note`, and the tank's `level` after the delivery. |
| `POST /tanks/:id/level` | Report the tank's `level`, which also corrects its daily use. A fiftieth of the tank or less counts as 0. To correct a slip, send it again within ten minutes. |

A confirmation with a `level` gets 409 `stale_level` if it comes more than an hour after the driver's
report or, while there's none, more than 12 hours after the stop was planned. Confirm without the
`level`, and then report what the tank holds now.

### The control room

| Route | What it does |
|-|-|
| `GET /boards/running-dry` | This lists the tanks in service, by when they ran dry or will. |
| `GET /boards/neighborhoods` | This lists each neighborhood's confirmed liters per person, least first, on one page. It covers the last 7 days, unless you give dates as `?first=` and `?last=`. |
| `GET /stops?status=disputed` | This lists the disputes. You can also ask for stops that are `on_the_way`, `called_off`, `skipped`, `unconfirmed`, `confirmed` or `settled`. |
| `POST /stops/:id/ruling` | Settle a dispute by sending `liters` between its two figures, with a `note` if you like. A `confirmed` stop that its driver hasn't reported takes any figure from 0 to the steward's. A ruling is final, so the driver can't report afterward. |
| `GET /rounds` | This lists every round, newest first. The control room can also read any one round or tank, and a tank's stops. |
| `POST /rounds/:id/call-off` | This calls off the round's stops that are still on their way. |
| `GET`, `POST /neighborhoods` | These list and add neighborhoods. A new one needs a `name`. |
| `GET`, `POST /filling-points` | These list and add filling points. A new one needs a `name`, and the ids of the `neighborhoods` that it serves. It's open unless `is_open` is false. |
| `GET`, `POST /tanks` | These list and add tanks. A new one needs a `name`, the id of its `neighborhood`, its `capacity` and the number of `people` that it serves. You may add its `address`, `road`, `level` and `daily_use`. A clinic also needs `"kind":"clinic"`, and a `reserve` of up to nine tenths of its capacity. |
| `GET`, `POST /trucks` | These list and add trucks. A new one needs a `name`, a `size` and a `capacity`. You may add the ids of its `driver` and its `contractor`, and say whether it's `in_service`. |
| `PATCH /filling-points/:id`, `PATCH /trucks/:id` | Send any of the fields that a new one takes, to change them. Null clears a truck's driver or contractor. |
| `PATCH /tanks/:id` | Send `in_service`, or any field of a new tank but its `neighborhood`, `kind` and `level`. |
| `GET /tanks/:id/stewards` | This lists a tank's stewards. |
| `PUT`, `DELETE /tanks/:id/stewards/:person` | These appoint and dismiss a steward. |
| `GET /people` | This lists everyone, with their credit. |
| `PATCH /people/:id` | Set `is_control` to let someone into the control room, or `is_disabled` to stop them from logging in. |

A truck's `size` is `small`, `medium` or `large`. A `paved` road takes any of them, `gravel` takes all
but a large one, `narrow` takes only a small one, and `closed` takes none.

### Paying contractors

Only the control room may use these. Give a truck its `contractor` before it goes out: a stop keeps
the contractor that it was planned with, and one that had none is never billed. It keeps its rate too,
unless another is backdated to it. Days are South African days.

| Route | What it does |
|-|-|
| `GET`, `POST /contractors` | These list and add contractors. A new one needs a `name`, and a `rate` in cents per 1,000 liters. |
| `PATCH /contractors/:id` | Send a new `name` or `rate`. To backdate the rate, add a day as `since`, and each of the contractor's stops that was planned on or after that day takes it too. A `since` gets 400 `no_rate` if it comes without a `rate`, and `bad_days` if it's in the future. |
| `GET /contractors/:id/unbilled` | This shows the `liters`, `cents` and `line_count` that a statement would have now. It also shows the reported liters that are `held` until they're confirmed or settled. Add `?through=` to stop at an earlier day. |
| `POST /contractors/:id/statements` | This issues a statement for the stops planned up to today, or up to the day that you send as `through`. **Send `through` in the body. It's ignored in the address,** and the statement then runs through today. You get 409 `nothing_to_bill` if there are no lines. |
| `GET /contractors/:id/statements`, `GET /statements/:id` | These show a contractor's statements, newest first, or just one. Each has its `number`, its `through` day, its `status` and its totals. It says who issued, paid or voided it and when, in fields such as `paid_by` and `paid_at`, which are null until they apply, as its `reference` is. |
| `GET /statements/:id/lines` | This lists a line for each `stop`, with its `day`, `truck`, `driver` and `tank`. A line has the `liters` and `cents` that are billed, and the stop's `rate` when the statement was issued. |
| `POST /statements/:id/payment` | Mark a statement as paid by sending the payment's `reference`. You get 409 `not_issued` if it's already paid or void. |
| `POST /statements/:id/void` | This voids a statement, so that its lines count as unbilled again. You get 409 `not_issued` as for a payment, or `not_latest` if there's a later one that isn't void. |

If an answer or a ruling changes a stop's credit after it was billed, the next statement has the
difference, which may be negative. So it does if a backdated rate changes the stop's worth, in a line
of 0 liters if that's all that changed. To have one line at the right rate instead, void the statement
before it's paid, and issue it again.

It takes two people to pay a contractor: nobody may pay a statement that they issued, or issue, pay or
void one with a stop that they drove. Once someone has been given a stop of a contractor's, whatever
came of it, they may not send a `rate` for that contractor, though they may rename it. Each of these
gets 403 `wrong_person`.

### Retries and names

For at least seven days, a write that repeats an `idempotency-key` header gets its first reply again
and changes nothing, so a phone on a bad signal can retry. After that it may be done again. The first
reply may be a refusal, such as `no_work`, so use a new key to ask afresh. Joining, logging in or out
and changing a password don't go by the key: a retried join gets 409 and a retried change of password
401, even if the first one worked. If either reply is lost, log in instead, with the new password.
NOTES.md has the rarer exceptions, under Retries.

A new name or payment reference gets 400 if it has a line break, or another control or invisible
character. Letters of any alphabet are allowed, so two names can still look alike, as with a Latin and
a Cyrillic "a". Go by the id when it matters, such as before you pay a contractor.

## When something is wrong

### A wrong estimate

Nobody tells the service when a truck came, or which load a steward's report shows, so it has to guess:
- **A truck that comes after its stop has lapsed is dated to the lapse.** If it came 14 hours after it
  was planned, and the steward reported 0 at 13, its water is taken to have been used in the hour
  after the lapse.
- **A truck that comes back after a skip is dated to the skip.** If the steward reported 0 in between,
  its water is taken to have been used by then. The stop is also `disputed` once the steward confirms
  it, since its driver said 0, and it earns nothing until the control room rules on it.
- **Which load a report shows is judged by size.** If loads of different sizes are due at one tank, or
  the estimate was far off, a load can be missed or counted twice.

A wrong guess can put both the tank's `level` and its `daily_use` off. To put them right:
1. The steward confirms the stops whose trucks have come, and then reports the level. That mends the
   level, but not the daily use, which it may put further off.
2. The control room then checks `daily_use`, and sets it with `PATCH /tanks/:id`. The next report
   leaves it alone. If nobody sets it, later reports correct it gradually.

### A mistyped setting

A mistyped `capacity`, `daily_use` or `since` isn't always undone by correcting it, even at once:
- **A `capacity` that's too small cuts the estimated level down to it,** and the right capacity doesn't
  bring that water back. Have the steward report the level, or the tank may be sent more than fits.
- **A `daily_use` that's too low can cost a dry tank its turn,** since a little water then counts as
  three hours' worth. The right figure doesn't give the turn back. A wrong figure also moves the level
  at the wrong speed for as long as it stands.
- **A `since` that's too early overwrites the rates of earlier stops,** even billed ones, and sending
  the right day doesn't restore them. Backdate each of the earlier rates again, oldest first, and then
  the new one. You'll need your own record of the old rates, since only statements' lines show them.

## What's proved, and what's only tested

There are three levels of assurance here:
- **Proved** means that `stet prove` shows it for every input. The proofs are about calls that return,
  and take the store library's word for what it does.
- **Checked on every change** means that it isn't proved, but the running server refuses to save a
  change that breaks it.
- **Only tested** means that the tests try it, on written examples and often on generated ones.

### SPEC.md's promises

| The promise | How far it's proved |
|-|-|
| Drops never exceed the truck's load. | It's proved. |
| Drops never exceed a tank's estimated room, counting water on its way. | It's proved, and checked again on every change. Adding up the water on its way is only tested. |
| Clinics below their reserve come first, then the tanks expected to be dry longest. | It's proved, given each tank's estimate. Finding the tanks that a driver has skipped is only tested. |
| A round is a few stops that the truck can reach by road. | It's proved. |
| Every load is divided by need per person. | It's proved. |
| Drivers are credited only for confirmed liters. | It's proved for each stop. Adding up a driver's credit is only tested. |
| The service estimates how long each tank will last. | How a level falls, and what a delivery or a report does to it, are proved. Which of those are applied to a tank, and in what order, is only tested. |
| Stewards confirm deliveries and report levels. | It's proved that nobody else confirms a stop. That nobody else's report moves a level is checked on every change. That a steward's word is taken is only tested. |
| Reports correct each tank's rate of use. | It's proved that a report at most halves or doubles it. The correction itself is only tested. |
| The control room sees disputed deliveries. | Which stops are disputed is proved. Listing them is only tested. |
| The control room sees who will run dry next, and liters per person. | It's only tested. |
| The service stores its data. | It's only tested, through crashes and upgrades. |

The sections below say exactly what each level covers. They all rely on three things that are only
tested:
- A route lets in everyone that it should, passes on what they sent, and shows what was saved.
- Only the right people can log in, add someone to the control room or dismiss them.
- A stop belongs to the South African day that it was planned on.

### Rounds

Proved:
- A round has up to four stops, each at a different tank that needs water, which means that it's at
  least a tenth empty, as any clinic below its reserve is. Its drops never exceed its load, or a
  tank's room after the water on its way, and each is on a road that the truck can use.
- No reachable tank that needs water is passed over for a less urgent one. Clinics below their
  reserve come first, then the earliest place in the queue, and in a tie the one with more people.
- A stop's *first share* is what it lacks of its reserve, or else 100 liters. A round of under four
  stops leaves a tank waiting only if the whole load went to first shares. The whole load is used
  unless every stop is filled.
- A clinic on the round is left below its reserve only if all of the water goes to such reserves.
  Beyond its first 100 liters, none then gets a liter while one that's left short has less per person.
- Otherwise nobody gets more than their first share until every stop has had its own. Beyond it, no
  tank or clinic gets a liter while another stop with room has less per person, apart from reserves.
- The planner is given every tank in service that the filling point serves, once, apart from those
  that the driver was found to have skipped. Each has its estimated level and its place in the queue,
  counting the water that was found to be on its way.
- A new round's tanks and liters are the planner's answer, for the caller's own truck and a load that
  fits in it.
- No route or job plans a stop down a road that its truck can't use, or changes a plan afterward.

Checked on every change:
- A new round fits in its truck, and in its tanks with all the water that's on its way.
- A reserve is at most nine tenths of its tank.

Only tested:
- A driver's skips are all found, and the water on its way to a tank is added up correctly.
- A driver who may have a round is given one.
- A stop lapses after 12 hours.

### Estimates

Proved:
- A level falls by the tank's daily use, and reaches 0 at its dry time. A delivery adds its liters, up
  to the brim. A report sets the level, and at most halves or doubles the daily use.
- A tank that has run dry keeps its place in the queue until its count of water brought, with any on
  its way, comes to three hours' use, or a steward reports that much in it. Any other tank's place is
  the time when it runs dry.
- Only a tank's steward changes its `reported_at`, which is the time of its last report.
- A confirmation doesn't move `reported_at`, as a level would, if it comes more than an hour after the
  driver's report or, with none, more than 12 hours after the plan.

Checked on every change:
- Every answer about a stop is passed on to its tank's estimate. Nothing else moves an estimate but
  its steward's report, or a capacity or daily use that the control room sets.

Only tested:
- The right events are applied to a tank in the right order, even when deliveries are heard of late or
  corrected. So a tank holds the liters that were confirmed within a week, however many trucks came.
- A report corrects the daily use as NOTES.md says, and a tank that's reported empty gets the right dry
  time.
- The count of the water brought to a dry tank is kept correctly.
- The water below the tap counts as 0, a replaced report leaves no trace, and a daily use that the
  control room sets outlasts the next report.
- A confirmation's level is taken until it goes stale.

### Deliveries and credit

Proved:
- A stop earns nothing until an account other than its driver's confirms it. It then earns the ruling
  if there is one, or else the lower of the steward's figure and any from the driver, and never more
  than was planned.
- A stop takes one figure from its driver and one confirmation from someone else, each up to what was
  planned. It takes a confirmation of 0 only once the driver has reported, and no report after a ruling.
- A stop is disputed exactly when its two figures differ and there's no ruling. It then takes a ruling
  between them. One that only its steward has answered takes a ruling from 0 to their figure. No other
  stop takes one, and it has to come from a third person.
- Whatever the route or job, only a stop's driver reports it, only its tank's steward confirms it and
  only the control room rules on it, each once.

Only tested:
- A driver's credit, the boards and the list of disputes are added up and shown correctly.

### Billing

Proved:
- A stop is planned with its truck's contractor, at that contractor's rate.
- A stop's worth is its credited liters at its backdated rate, or else the one that it was planned
  with, to the nearest cent, halves up.
- A stop's `held` liters are those that its driver reported beyond its credit, until there's a ruling.
- Backdating gives the rate to every stop that was planned with that contractor on or after that day,
  and to no other. Only the control room does it, and only with the rate that the contractor then
  has. It leaves every round, stop and tank as it was.
- A line is worked out as its stop's credit and worth, less what was found to be billed for it already.
- A new statement takes its contractor's next number. Its number, lines and totals never change, and
  it's paid or voided only once. It's never voided while there's a later one that isn't void.
- No account pays a statement that it issued, or issues, pays or voids one with a line for a stop that
  it drove. Nobody else in the control room is refused when they pay a waiting statement with a good
  reference, or void a waiting one that's the latest.
- No account that has been given a stop of a contractor's changes that contractor's rate, or backdates
  one to any of its stops.

Checked on every change:
- A new statement's lines are all for its contractor's stops, planned by its day, have their stops'
  rates, and add up to its totals. It misses no such stop, and leaves each billed for exactly its
  credit and its worth.
- Voiding a statement makes all of its lines unbilled again.

Only tested:
- What's already billed for a stop, and a contractor's `held` liters, are added up correctly.
- A statement is marked paid or void once that request is taken.
- Anyone in the control room who hasn't driven for a contractor may change its rate, and a request to
  do so that's refused changes nothing.

### Access, names and storage

Proved:
- Only the control room changes neighborhoods, filling points, trucks, contractors, statements or
  stewards, or a tank's name, address, people, reserve, road or whether it's in service.
- The check for reading one tank passes just its stewards and the control room. The check for reading
  one round passes just its driver and the control room.
- Each new reference, and each new name but an account's, has passed the check for characters that
  can't be read.

Only tested:
- Nobody sees what they shouldn't. A dispute is hidden from other drivers and stewards, except that a
  driver's next drop shows a tank's room.
- The check on names refuses the right characters.
- A write that's repeated within seven days gets its first reply and changes nothing.
- Data survives a crash or an upgrade, and requests that arrive together keep to the rules.

Much of what's only tested is compared with slow models, which share no code with the program.
Generated histories of a tank go through a plain model of its estimate, and through a true tank whose
trucks all bring the same load. Generated days on the whole server go through a ledger that works out
every level, dry time, drop and credit for itself. Generated weeks of billing go through plain books.

## Speed

With the largest city, of 10,000 tanks, a round takes about 10 ms to plan at first, and 20 to 50 ms
once each tank has had two dozen deliveries. A statement takes about 0.2 s to issue or void with 12,000
lines, and 3 to 5 s with 160,000, and other writes wait for it. One that's too large to save in
10 s is refused, and can be issued in parts with `through`. Backdating a rate takes about 0.1 s for
12,000 stops and 1.5 s for 160,000, and has the same 10 s.
