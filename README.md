# Water Tanker Rounds

An HTTP service that dispatches water tankers during an outage. It estimates how long each tank
will last, gives a driver up to four stops with amounts, takes stewards' confirmations and level
reports, and shows the control room who needs water. SPEC.md is the brief, and NOTES.md has the
open questions and the finer rules.

## Running it

    stet build
    ADMIN_NAME=admin ADMIN_PASSWORD='a long password' tmp/main

It listens on 127.0.0.1:8080 and keeps its data in data/. `HOST`, `PORT` and `DATA` change those.
Then, in another shell:

```sh
api() { curl -s "127.0.0.1:8080$3" -X "$2" -H "Authorization: Bearer $1" ${4:+--json "$4"}; echo; }
enter() { curl -s "127.0.0.1:8080$1" -d "name=$2&password=a+long+password"; }
field() { grep -o "\"$1\":\"[^\"]*" | tail -1 | cut -d'"' -f4; }

control=$(enter /login admin | field token)
driver=$(enter /join sipho | field token)
steward=$(enter /join thandi | field token)

# The control room sets up a tank with its steward, a filling point and a truck.
ward=$(api $control POST /neighborhoods '{"name":"Ward 9"}' | field id)
tank=$(api $control POST /tanks '{"name":"Corner","neighborhood":"'$ward'","capacity":5000,"people":120}' | field id)
dam=$(api $control POST /filling-points '{"name":"Dam","neighborhoods":["'$ward'"]}' | field id)
api $control PUT /tanks/$tank/stewards/$(api $steward GET /me | field id)
api $control POST /trucks '{"name":"ND 1","size":"medium","capacity":6000,"driver":"'$(api $driver GET /me | field id)'"}'

# The driver is told to drop 5,000 liters, but the steward only sees 4,000 arrive.
stop=$(api $driver POST /rounds '{"filling_point":"'$dam'"}' | field id)
api $driver POST /stops/$stop/delivery '{"liters":5000}'
api $steward POST /stops/$stop/confirmation '{"liters":4000}'

api $control GET '/stops?status=disputed'
api $control GET /boards/running-dry
api $control GET /boards/neighborhoods
api $driver GET /me
```

## Routes

Bodies are JSON, amounts are whole liters, and `?` marks an optional field. Anyone may join, but an
account can do nothing until the control room gives it a truck or a tank. A write that repeats an
`idempotency-key` header gets its first reply again, so a phone on a bad signal can retry. A list
has `items`, and a `next` to pass as `?from=`, with a `?limit=` of up to 200.

| Everyone | |
|-|-|
| `POST /join`, `POST /login` | `name`, `password`. Returns a bearer `token` |
| `POST /logout`, `POST /password` | The second takes `password`, `new_password` |
| `GET /me` | Your `id`, and the liters that you're `credited` with |
| `GET /healthz` | Whether the server is up |

| Drivers | |
|-|-|
| `GET /me/truck`, `GET /filling-points` | |
| `POST /rounds` | Asks for work: `filling_point`, `load?`. Gets 409 `no_work` if there's none |
| `GET /me/rounds`, `GET /rounds/:id` | Your rounds, newest first |
| `POST /stops/:id/delivery` | `liters`, `note?`. Send 0 if you couldn't deliver |

| Stewards | |
|-|-|
| `GET /me/tanks`, `GET /tanks/:id` | The estimated `level`, `daily_use` and `dry_at` |
| `GET /tanks/:id/stops` | What's coming and what came, newest first |
| `POST /stops/:id/confirmation` | `liters`, `note?`, and `level?` after the delivery |
| `POST /tanks/:id/level` | `level` |

| The control room | |
|-|-|
| `GET /boards/running-dry` | Tanks, by when they ran dry or will |
| `GET /boards/neighborhoods?first=&last=` | Confirmed liters per person between two dates, least first. It defaults to the last 7 days, and isn't paged |
| `GET /stops?status=disputed` | Or `on_the_way`, `called_off`, `skipped`, `unconfirmed`, `confirmed`, `settled` |
| `POST /stops/:id/ruling` | Settles a dispute: `liters`, `note?` |
| `GET /rounds`, `POST /rounds/:id/call-off` | The control room can also read any one round or tank, and its stops |
| `GET`, `POST /neighborhoods` | `name` |
| `GET`, `POST /filling-points`, `PATCH /filling-points/:id` | `name`, `neighborhoods` that it serves, `is_open?` |
| `GET`, `POST /tanks` | `name`, `neighborhood`, `capacity`, `people`, `address?`, `road?`, `level?`, `daily_use?`. A clinic has `"kind":"clinic"` and a `reserve` |
| `PATCH /tanks/:id` | `in_service`, or any of those but `neighborhood`, `kind` and `level` |
| `GET /tanks/:id/stewards`, `PUT`, `DELETE /tanks/:id/stewards/:person` | |
| `GET`, `POST /trucks`, `PATCH /trucks/:id` | `name`, `size`, `capacity`, `driver?`, `in_service?` |
| `GET /people`, `PATCH /people/:id` | Each person's credit. Set `is_control` or `is_disabled` |

A `paved` road takes any truck, `gravel` takes a `medium` or a `small` one but not a `large`,
`narrow` takes only a `small` one, and `closed` takes none.

## What's proved, and what isn't

Proved of the planner, for whatever levels, dry times and water on its way it's given:
- A round's drops never exceed its load, or a tank's room after the water on its way, and each is on
  a road that the truck can use.
- No reachable tank that needs water is passed over for a less urgent one, and the round is never
  empty while one waits. A tank needs water if it's a tenth empty or below its reserve. Clinics
  below their reserve come first, and then the earliest dry.
- A clinic on the round is left below its reserve only if all of the water goes to such reserves.
- Beyond its first 100 liters, a street tank gets no liter while another stop with room has less per
  person. The whole load is used unless every stop is filled.

Proved of deliveries:
- A stop earns nothing until someone other than its driver confirms it. It never earns more than was
  planned, or than the steward's figure or the ruling, and never less than both sides agree on.
- Whatever the route, only a stop's driver reports it, only its tank's steward confirms it and only
  the control room settles it, each once.

Checked on every change, before it's saved: that a new round fits its truck, its tanks and their
roads, that plans never change, that only stewards report levels, and that only the control room
sets things up.

Only tested: the estimates of levels, rates and dry times, finding the tanks that the planner is
given, adding up credit and water on its way, the boards, who may see what, and what survives a
crash. With the largest city, of 10,000 tanks, a round takes about 10 ms to plan.
