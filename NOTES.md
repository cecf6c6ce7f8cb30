# Notes

## Rules that must always hold
1. A driver is never told to drop more than the truck carries, or more than a tank's estimated room,
   counting the water on its way.
2. Of the tanks in a driver's reach, clinics below their reserve come first, and then those that will
   have been dry longest. One that has run dry doesn't lose its turn for less than three hours' water.
3. A load is shared fairly: it goes to the people on the round who have the least each.
4. No stop is planned down a road that the truck can't use, or at a tank that its driver has just
   skipped.
5. A driver is credited only for confirmed liters, only once, and never on their own word.
6. Only a tank's stewards speak for it, and what anyone said about a delivery is never rewritten.
7. A tank's estimate moves only by a delivery to it, its steward's report or the control room's
   settings. A replaced report leaves no trace in its level, daily use or place in the queue.
8. A confirmation's `level` is never taken more than an hour after the driver's report or, while
   there's none, more than 12 hours after the stop was planned.
9. Every credited liter at a contractor's stop is billed once, to that contractor, and nothing else
   is. Just after a statement is issued, the lines that aren't void add up to the credit and the
   worth of each of that contractor's stops planned by its day. So when a rate is backdated to a
   billed stop, the next statement has the difference, even if that takes back money that was paid.
10. A statement's number, lines and totals never change, and a paid one stays paid. Each contractor's
    numbers run from 1, with no gaps or repeats.
11. Nobody approves money alone, or for their own driving. Nobody pays a statement that they issued,
    or issues, pays or voids one with a line for a stop that they drove. Nobody changes or backdates
    the rate of a contractor once they've been given one of its stops, whatever came of it.
12. Only the control room sees money, or touches contractors and statements.
13. Backdating changes only the rates of that contractor's stops, planned on or after its day. It
    changes no liters, in a round, an estimate, a board or anyone's credit.
14. A request that's refused, or repeated under its key within seven days, changes nothing.
15. No new name or payment reference has a line break, or another control or invisible character.
16. Data from an earlier version still opens, with every name, stop, credit and statement as it was.

## Other rules that a user would notice
Estimates
- A new tank is taken to be empty and to use 25 liters a person a day, unless it's given figures.
  Changing its `people` later doesn't change its daily use.
- A report averages the use since the last one with one day at the old daily use, leaving out time
  spent dry. A report of 0 never lowers the daily use, and one that shows unexplained water leaves it
  alone.
- A confirmation's `level` counts as a report, so a fiftieth of the tank or less is 0 there too. The
  `level` that a tank is added with is taken as it's given.
- The first report after the control room changes a tank's daily use leaves it alone. Adding a tank
  with a `daily_use` isn't a change, and nor is sending the one that it already has.
- A report made ten minutes or less after the tank's last, by any of its stewards, replaces it, so
  only the last of such a run counts. Both count if one of the tank's stops was answered between
  them, or its capacity or daily use was changed. So a confirmation's `level`, which comes after its
  answer, replaces nothing, but can be replaced.
- A driver's word raises the estimate until a steward says otherwise. The tank shows those liters as
  `unconfirmed`.
- A delivery is dated to its first answer, or to when it lapsed. But if a report since it was planned
  was above the estimate by half its liters or more, that report is taken to include it.
- Correcting a delivery leaves the level and the daily use as if the right figure had been given at
  first.
- Those two rules look back a week, or over a tank's last 24 events if that's longer, but never past
  its last 200 reports. An answer about an older delivery earns credit but doesn't move the estimate,
  so the level is off until the next report.

Rounds
- "Dry longest" means the earliest time at which a tank ran dry or will. One that ran dry yesterday
  comes before one that ran dry today.
- "Need per person" means how little water each person has, so a tank that's used wastefully doesn't
  get a larger share. A reserve doesn't count as water that a clinic's people have.
- A reserve over nine tenths of the capacity gets `bad_reserve`, whichever of the two is being set.
  One that an earlier version stored is lowered to nine tenths, rounded down.
- Water on its way counts toward a clinic's reserve, but not on the running-dry board.
- The three hours' water that ends a dry tank's wait is an eighth of its latest daily use, after any
  report or setting has changed that. Deliveries add up to it, but a reported level isn't added to
  them. Running dry again meanwhile changes nothing.
- A tank that an earlier version put back in the queue for less than that regains its place at its
  next report, answer or change of capacity or daily use.
- First shares are given in order of urgency. If the load can't make up the reserves, those clinics
  share all of it, by liters per person.
- A fifth clinic below its reserve waits for the next truck, even if the four get more than theirs.
- Stops are listed by urgency, not by distance. A round's `planned` may be less than its `load`.
- A plan isn't changed by later or replaced reports, or by closing a road, shrinking a tank, changing
  a truck or disabling a driver, and the driver isn't told. The control room has to call the round off.
- A driver has one truck. Neither gets a new round while one of their stops is on its way.
- A skip keeps its driver from that tank in any truck, even if it's a clinic, and whatever its steward
  says. Other drivers are still sent there.

Deliveries
- A steward reports any water beyond what was planned as a level.
- `stale_level` comes after a confirmation's other refusals, even `bad_level`. A driver's report of 0
  starts the hour too, and a late report starts it however old the stop is.
- Until a dispute is settled, the tank's estimate uses the steward's figure.
- A ruling counts as a confirmation, but doesn't take back a `level` that came with the steward's. Nor
  does it wait for a truck that's still coming: a steward reports that water as a level, and it earns
  nothing more.
- A tank with no steward but its driver is still served, on the driver's word. There's no credit
  until another steward is appointed and confirms it.
- A stop that lapsed or was called off can still be reported, confirmed and credited.

Billing
- A stop's rate is the last one that was backdated to its South African day or earlier, since it was
  planned, whatever its status.
- A contractor's driver is refused even the rate that it already has. That `wrong_person` comes after
  every other refusal, as the one for voiding does.
- Someone in the control room may set a contractor's rate before their first stop for it, or move
  their truck to a dearer contractor. Either shows in the lists of contractors and trucks.
- A request to backdate gets 404 before any 400, `no_rate` before `bad_days`, and both before `taken`.
  A `name`, `rate` or `since` of null gets 400.
- A statement's day can't be in the future, but may be earlier than the last statement's.
- `held` is never negative, even where a steward saw more than the driver reported.
- No statement can be voided once a later one of its contractor's is paid. Its issuer may void it.
- A statement that's paid or void gets `not_issued` even if the request's `reference` is bad. A
  `reference` can't be all spaces, and needn't be unique.
- A driver sees the id of their truck's contractor, but not its name or rate.

Retries
- A key is kept for eight days, and so is a refusal under it. A different request under a key gets 409
  `key_reused` if the first was done, and is judged afresh if the first was refused.
- A refusal may not be kept under its key if the request was malformed, its caller wasn't logged in
  or lacked the role, or the server's memory was half full. Its repeat is then judged afresh.
- Someone who has since been dismissed, from a tank or from the control room, gets 409 `already_done`
  in place of their first reply. So may a repeat whose reply was long, if memory was half full.

Boards, people and limits
- Liters per person counts credited liters at street tanks, on the South African day that their round
  was planned, over all of the neighborhood's street tanks' people, even if a tank is out of service.
  So a replaced tank's people count twice, unless the control room lowers its `people` to 1.
- Anyone in the control room can add someone to it, but only the admin can dismiss them.
- A person is an account, and someone in the control room may drive. Nothing stops them from using a
  second account of their own, as a steward to confirm their liters, or in the control room to pay.
- Every space but the ordinary one counts as invisible in a name or a reference. So do joiners, and the
  selector that some emoji have. A stored name stays, and may be sent again with another change.
- Nothing is deleted but a steward's appointment. Accounts are disabled, and tanks and trucks are
  taken out of service. There's no reset for a forgotten password.
- The limits are 1,000 neighborhoods, 200 filling points, 10,000 tanks, 2,000 trucks, 2,000
  contractors, 20 stewards a tank, 100 rounds a day for a driver, and 366 days on a board. A tank
  holds up to 1,000,000 liters for up to 100,000 people, and a truck up to 60,000 liters. A rate is 1
  to 1,000,000 cents per 1,000 liters.
