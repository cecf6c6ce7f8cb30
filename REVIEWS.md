# Reviews

## 2027-01-09, second review, of fb0e4e1

**Two bugs were found,** both in retrying a write. README.md says, with no exception, that "a write
that repeats an `idempotency-key` header gets its first reply again, so a phone on a bad signal can
retry". Tanks below hold 5,000 liters and use 2,400 a day. Whatever needs hours to pass was seen with
the real server on a simulated clock.

### Bugs
1. **A retry after a day is done again, so a nearly dry tank shows as full.**
   - Input: a steward sends `POST /tanks/:id/level` with `{"level":5000}` and `idempotency-key: k1`.
     49 hours later, when the tank shows 100 liters, their phone sends the same request and key.
   - Right: the first reply, with the tank still at 100 liters and 2,400 a day, as README.md says.
     In an outage, a phone can well lose a reply and then be flat or out of signal for a day.
   - Seen: 200, with no warning. The tank then had `level` 5,000 and `daily_use` 1,200, and a driver
     who asked for work got 409. It's the same after 25 hours, but right after 23. Such a retry also
     overwrote a newer report of 2,000 with 5,000.
2. **Joining and changing a password can't be retried.** This is minor, since logging in still works.
   - Input: `POST /join`, sent twice in a row with the same body and key. Likewise `POST /password`.
   - Right: the first reply, by the same sentence of README.md.
   - Seen: the second `/join` got 409 `taken`, as if the name were someone else's. The second
     `/password` got 401 `bad_key`, though the password had been changed.

### What else I tried
- **Upgrades:** I built five earlier versions, and made 20 random histories, half of which went through
  all five in turn. Every upgrade kept the rounds, credit, rates of use, dry times and statements, and
  no request got a 5xx.
- **Repeats:** one key from 16 callers at once, after a kill, from another account, with another body,
  and after a dismissal. Pages of one row, over names with NULs and other odd text.
- **Storage:** a limit on file size, a flipped byte, and the data folder linked, deleted or swapped
  while in use. Each was survived or refused, though a swap took a moment to notice, and two deliveries
  went to the old folder meanwhile. A new `ADMIN_NAME` didn't promote someone who had that name.
- **Size:** 10,000 tanks with 60 events each. 400 drivers who asked at once all had rounds in 7 s.
  With 6,000 deliveries to one tank, no confirmation took much over 0.2 s.
- **The clock set back,** by three seconds and by ten days, and README.md's example.

### For the owner to decide
Each follows NOTES.md, or a fair reading of it, but could hurt someone. The worst come first.

1. **Nobody can undo a confirmation of the wrong stop.** A round was called off, and another truck
   brought the 2,000 liters. The steward confirmed the called-off stop by mistake, and then the right
   one. The tank showed 4,000, and the first truck's contractor was owed 17,100 cents. While that
   driver says nothing there's no dispute, so a ruling gets `not_disputed`.
2. **A late confirmation's `level` is taken as today's.** README.md calls it the level "after the
   delivery". A steward confirmed two days late, with the 5,000 that they had seen then. The tank went
   from 200 liters to 5,000, its rate halved, and it got no truck.
3. **A slip in a setting does harm even if it's corrected a minute later.** A tank that had been dry
   for three days kept its turn after 100 liters. Its `daily_use` was typed as 240 and then as 2,400,
   and it went behind four tanks that had been dry for an hour. Should "the latest rate" in NOTES.md
   give it back its turn? Likewise, a full tank whose `capacity` was 500 for a minute was sent 4,501.
4. **Two stewards who read a gauge differently drive its rate up.** They reported in turn each hour,
   one of them 300 liters low. The rate was 5,183 after a day and 6,888 after two, for a true 2,400.
5. **Water is lost from the estimate if a driver comes back after a skip.** The driver reported 0, the
   steward reported the tank empty, and the truck then came. With 5,000 confirmed, the tank still
   showed 0, its rate doubled, and another truck was sent with 5,000.
6. **`POST /contractors/:id/statements?through=…` ignores the day,** and bills through today, though
   `unbilled` takes its day that way. The statement can be voided, if someone notices.
7. **A clock that was ahead leaves its mark.** After it was set back ten days, a tank's level stood
   still until its next answer, and a stop hadn't lapsed 13 hours later.

## 2027-01-09, of 0bbb089

**No bug was found.**

### What I tried
- **Odd input:** `since`, `through` and the board's days from year 0 to 9999, malformed and null;
  repeated and unknown fields; rates, capacities and rates of use at their limits; odd names.
- **Strangers and repeats:** the lists as a stranger and as a driver, one list's cursor on another,
  staff changing each other and the admin, and an old idempotency key after a newer backdating.
- **Races and crashes:** 16 callers made about 19,000 writes while the server was killed five times.
  Every acknowledged stop and answer was kept. The 552 statements had no gap in their numbers, and
  billed each of the 1,064 stops for exactly its credit and worth. A second server on the same data
  wouldn't start, and nor would one whose journal was cut short.
- **Time:** stops a second apart across South African midnight, one of which lapsed while the server
  was down, was backdated, and was confirmed ten days later.
- **Size:** 10,000 tanks and 400,000 stops of one contractor's. Backdating took 2.5 s and a round
  40 ms. A statement of 200,000 lines was issued in 4 s and voided in 3. One of 300,000 was refused,
  as README.md says.

### For the owner to decide
Each follows the tickets or NOTES.md, but could hurt someone. The worst come first.

1. **A driver in the control room can raise their own pay unnoticed.** With a stop of 5,000 liters at
   8,550, the driver backdated 85,500 and then set 8,550 again with no `since`. Two others issued and
   paid 427,500 cents instead of 42,750, while `GET /contractors` showed 8,550. Only the statement's
   lines show the rate. The log says who changed a contractor, but not to what. The driver could also
   void the statement that took the money back, though that only delays it. Should rule 13 cover
   backdating and voiding?
2. **A wrong `since` overwrites rates with no warning and no undo.** With the year typed as 2026 for
   2027, a rate goes to all of a contractor's stops, even billed ones and those at a later agreed
   price. The reply doesn't say how many changed, and the old rates show only on statements' lines.
   Whether billed stops should change at all is the open question in NOTES.md.
3. **Water from a truck with no contractor can never be billed.** A stop of 700 liters was planned
   just before its truck was given its contractor. The driver was credited, but no `unbilled` shows it.
4. **Two accounts can look alike.** Anyone can join as "thаndi", with a Cyrillic "а", beside "thandi".
   Someone who picks a steward from `GET /people` by name could appoint the wrong one.
5. **An honest report on a large tank can raise its rate sharply.** An empty 100,000-liter tank that
   uses 2,400 a day got 2,000 liters, confirmed with `level` 2,000. That counts as 0, so the water was
   taken to have been used at once, and the rate became 4,400.
6. **A corrected slip still counts if the driver answers meanwhile.** A steward confirmed 5,000 with
   `level` 500, the driver reported a minute later, and the steward sent 5,000 a minute after that.
   The rate stayed doubled, at 4,800.

These gaps were accepted in earlier tickets, and are as README.md and NOTES.md describe them:
- A truck that came after 14 hours, to a tank reported empty at 13, left it showing 0 and doubled
  its rate. The two steps in README.md mended both.
- A new tank, taken to be empty, was reported at 1,000 before its 2,000 liters came. It then showed
  930 instead of about 2,950, and its rate went from 2,400 to 3,364.
- A tank with no steward shows as full on its driver's word, and gets no other truck.
- A stop stays on its way after its road is closed.
- Four clinics got 2,500 each, against reserves of 500, while a fifth stayed empty.
- Replacing a neighborhood's only tank halved its liters per person.
