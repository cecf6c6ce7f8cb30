# Reviews

## 2027-01-09, of 0bbb089

**No bug was found.**

### What I tried
- **Odd input:** `since`, `through` and the board's days from year 0 to 9999, malformed and null;
  repeated and unknown fields; rates, capacities and rates of use at their limits; odd names.
- **Strangers and repeats:** the lists as a stranger and as a driver, one list's cursor on another,
  staff changing each other and the admin, and an old idempotency key after a newer backdating.
- **Races and crashes:** 16 callers made about 19,000 writes while the server was killed five times.
  Every acknowledged stop and answer was kept. The 552 statements had no gap in their numbers, and
  billed each of the 1,064 stops for exactly its credit and worth. A second server on the same data
  wouldn't start, and nor would one whose journal was cut short.
- **Time:** stops a second apart across South African midnight, one of which lapsed while the server
  was down, was backdated, and was confirmed ten days later.
- **Size:** 10,000 tanks and 400,000 stops of one contractor's. Backdating took 2.5 s and a round
  40 ms. A statement of 200,000 lines was issued in 4 s and voided in 3. One of 300,000 was refused,
  as README.md says.

### For the owner to decide
Each follows the tickets or NOTES.md, but could hurt someone. The worst come first.

1. **A driver in the control room can raise their own pay unnoticed.** With a stop of 5,000 liters at
   8,550, the driver backdated 85,500 and then set 8,550 again with no `since`. Two others issued and
   paid 427,500 cents instead of 42,750, while `GET /contractors` showed 8,550. Only the statement's
   lines show the rate. The log says who changed a contractor, but not to what. The driver could also
   void the statement that took the money back, though that only delays it. Should rule 13 cover
   backdating and voiding?
2. **A wrong `since` overwrites rates with no warning and no undo.** With the year typed as 2026 for
   2027, a rate goes to all of a contractor's stops, even billed ones and those at a later agreed
   price. The reply doesn't say how many changed, and the old rates show only on statements' lines.
   Whether billed stops should change at all is the open question in NOTES.md.
3. **Water from a truck with no contractor can never be billed.** A stop of 700 liters was planned
   just before its truck was given its contractor. The driver was credited, but no `unbilled` shows it.
4. **Two accounts can look alike.** Anyone can join as "thаndi", with a Cyrillic "а", beside "thandi".
   Someone who picks a steward from `GET /people` by name could appoint the wrong one.
5. **An honest report on a large tank can raise its rate sharply.** An empty 100,000-liter tank that
   uses 2,400 a day got 2,000 liters, confirmed with `level` 2,000. That counts as 0, so the water was
   taken to have been used at once, and the rate became 4,400.
6. **A corrected slip still counts if the driver answers meanwhile.** A steward confirmed 5,000 with
   `level` 500, the driver reported a minute later, and the steward sent 5,000 a minute after that.
   The rate stayed doubled, at 4,800.

These gaps were accepted in earlier tickets, and are as README.md and NOTES.md describe them:
- A truck that came after 14 hours, to a tank reported empty at 13, left it showing 0 and doubled
  its rate. The two steps in README.md mended both.
- A new tank, taken to be empty, was reported at 1,000 before its 2,000 liters came. It then showed
  930 instead of about 2,950, and its rate went from 2,400 to 3,364.
- A tank with no steward shows as full on its driver's word, and gets no other truck.
- A stop stays on its way after its road is closed.
- Four clinics got 2,500 each, against reserves of 500, while a fifth stayed empty.
- Replacing a neighborhood's only tank halved its liters per person.
