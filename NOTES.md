# Notes

## Open questions about the spec
- The ticket says that a repeat gets its first reply, and doesn't say whether that covers a refusal.
  It's taken to, or a driver's refused request for work could be given a round days later. So a phone
  that wants to ask again has to use a new key.

## Rules that must always hold
1. A driver is never told to drop more than the truck carries.
2. No drop is planned that is more than the tank's estimated room, counting water on its way.
3. Of the tanks in a driver's reach, clinics below their reserve come first, and then those that will
   have been dry longest. One that has run dry doesn't lose its turn for less than three hours' water.
4. A load is shared fairly: it goes to the people on the round who have the least each.
5. No stop is planned down a road that the truck can't use, or at a tank that its driver has just
   skipped.
6. A driver is credited only for confirmed liters, only once, and never on their own word.
7. Only a tank's stewards speak for it, and what anyone said about a delivery is never rewritten.
8. A tank's estimate moves only by a delivery to it, its steward's report or the control room's
   settings.
9. A replaced report leaves no trace in a tank's level, rate or place in the queue.
10. Data from an earlier version still opens, with every name, stop, credit and statement as it was.
11. Every credited liter at a contractor's stop is billed once, to that contractor, and nothing else
    is. Just after a statement is issued, the lines that aren't void add up to the credit and the
    worth of each of that contractor's stops planned by its day.
12. A statement's number, lines and totals never change, even when a rate is backdated, and a paid one
    stays paid. Each contractor's numbers run from 1, with no gaps or repeats.
13. Nobody approves money alone, or for their own driving: nobody pays a statement that they issued,
    or issues, pays or voids one with a line for a stop that they drove.
14. Only the control room sees money, or touches contractors and statements.
15. Backdating changes the rate of no other contractor's stop, and of none planned before its day.
16. Backdating changes no liters: rounds, estimates, boards and credit are as they would have been.
17. A request that's refused, or repeated under its key within seven days, changes nothing.
18. Backdating reaches a stop that's already billed, and the next statement has the difference. So a
    lower rate takes back money that was paid.
19. A confirmation's `level` is never taken more than an hour after the driver's report or, while
    there's none, more than 12 hours after the stop was planned.
20. Nobody changes the rate of a contractor that they've driven for, or backdates one. Any stop that
    they were given counts, whatever its status.
21. No new name or payment reference has a line break, or another control or invisible character.

## Other rules that a user would notice
Estimates
- A new tank is taken to be empty and to use 25 liters a person a day, unless it's given figures.
  Changing its `people` later doesn't change its rate of use.
- A report averages the use since the last one with one day at the old rate, leaving out time spent
  dry. It can at most halve or double the rate.
- A reported level of a fiftieth of the tank's capacity or less counts as 0, in a confirmation too.
  The `level` that a tank is added with is taken as it's given.
- A report of 0 never lowers the rate, and one that shows unexplained water leaves it alone.
- The first report after the control room changes a tank's rate leaves the rate alone. Adding a tank
  with a rate isn't a change, and nor is sending the rate that it already has.
- A report made ten minutes or less after the tank's last, by any of its stewards, replaces it. Both
  count if one of the tank's stops was answered between them, or its capacity or rate was changed.
  So a confirmation's `level`, which comes after its answer, replaces nothing, but can be replaced.
- Of a run of reports that are each within ten minutes of the one before, only the last counts. A
  round that was planned on a replaced report stands.
- A driver's word raises the estimate until a steward says otherwise. The tank shows those liters as
  `unconfirmed`.
- A delivery is dated to its first answer, or to when it lapsed. But if a report since it was planned
  was above the estimate by half its liters or more, that report is taken to include it. Nobody is
  asked when a truck came, or which load a report shows.
- Correcting a delivery leaves the level and the rate as if the right figure had been given at first.
- Those two rules look back a week, or over a tank's last 24 events if that's longer, but never past
  its last 200 reports. An answer about an older delivery earns credit but doesn't move the estimate,
  so the level is off until the next report.
- Reports from before these rules count as they did. A tank that lost its place to a token drop
  before them gets it back at its next report, answer or change of capacity or rate.

Rounds
- "Dry longest" means the earliest time at which a tank ran dry or will. One that ran dry yesterday
  comes before one that ran dry today.
- "Need per person" means how little water each person has. A load evens out the liters per person
  at its stops, so a tank that's used wastefully doesn't get a larger share.
- A tank that's over nine tenths full gets no stop. So a reserve over nine tenths of the capacity is
  refused with `bad_reserve`, whichever of the two is being set. One that an earlier version stored
  is lowered to nine tenths, rounded down.
- Water on its way counts toward a clinic's reserve and toward a tank's place in the queue. It
  doesn't count on the running-dry board.
- Water is on its way for 12 hours at most. Its stop then lapses, so that other trucks can be sent.
- A tank that runs dry keeps that time as its place until the water brought since, with any on its
  way, adds up to an eighth of its daily use, or a steward reports that much in it. Running dry again
  meanwhile changes nothing. `dry_at` and the running-dry board still say when the water runs out.
- That eighth goes by the latest rate, after any report or setting has changed it. A reported level
  isn't added to the water that was brought.
- Of two tanks with the same place in the queue, the one with more people comes first.
- Reserves are made up first, and each other stop then gets 100 liters, in order, before the rest is
  evened out. A reserve doesn't count as water that a clinic's people have.
- If the load can't make up the reserves, those clinics share all of it, by liters per person.
- A fifth clinic below its reserve waits for the next truck, even if the four get more than theirs.
- Stops are listed by urgency, not by distance. A round's `planned` may be less than its `load`.
- A plan isn't changed by later reports, or by closing a road, shrinking a tank, changing a truck or
  disabling a driver, and the driver isn't told. The control room has to call the round off.
- A driver has one truck. Neither gets a new round while one of their stops is on its way.
- For four hours after a driver reports 0 for a stop, that tank is out of that driver's reach, in any
  truck, even if it's a clinic, and whatever its steward says. Other drivers are still sent there.

Deliveries
- Neither side can report more than was planned. A steward reports any extra water as a level.
- A steward's confirmation earns credit even if the driver says nothing, but a steward can only
  answer 0 once the driver has reported.
- `stale_level` comes after a confirmation's other refusals, even `bad_level`. A driver's report of 0
  starts the hour too, and a late report starts it however old the stop is.
- Any difference between the two figures is a dispute. Until it's settled, the driver is credited
  with the lower one, and the tank's estimate uses the steward's.
- A ruling lies between the two figures, or between 0 and the steward's if the driver hasn't reported.
  It counts as a confirmation. It's final, and can't be made by the stop's driver or by the steward
  who answered.
- A ruling doesn't take back a `level` that came with the confirmation. Nor does it wait for a truck
  that's still coming: a steward reports that water as a level, and it earns nothing more.
- A tank with no steward but its driver is still served, on the driver's word. There's no credit
  until another steward is appointed and confirms it.
- Someone in the control room may drive. Nothing stops them from appointing a second account of
  their own as a steward, and confirming their own liters.
- A stop that lapsed or was called off can still be reported, confirmed and credited.

Billing
- A stop keeps the contractor that its truck had when it was planned. One with no contractor, like
  every stop from before there were contractors, is never billed.
- A stop's rate is the last one that was backdated to its South African day or earlier, since it was
  planned, whatever its status. With none, it's the rate that its contractor had when it was planned.
- A contractor's driver is refused even the rate that it already has. That `wrong_person` comes after
  every other refusal, as the one for voiding does.
- Someone in the control room may set a contractor's rate before their first stop for it, or move
  their truck to a dearer contractor. Either shows in the lists of contractors and trucks.
- A request to backdate gets 404 before any 400, `no_rate` before `bad_days`, and both before `taken`.
  A `since` of null gets 400, as a null `name` or `rate` does.
- A stop's worth is its credited liters at its rate, to the nearest cent, halves up.
- A statement has a line for each of its contractor's stops, planned by its South African day, whose
  credit or worth differs from the liters or cents on statements that aren't void. The line has both
  differences, and the stop's rate when it was issued. Lines and totals may be negative.
- A statement's day can't be in the future, but may be earlier than the last statement's.
- `held` is what drivers reported beyond their credit, at unconfirmed or disputed stops. It's never
  negative, even where a steward saw more than the driver reported.
- Only a contractor's latest statement that isn't void can be voided, so none can be once a later one
  is paid. Its issuer may void it.
- A statement that's paid or void gets `not_issued` even if the request's `reference` is bad. A
  `reference` can't be all spaces, and needn't be unique.
- A person is an account. Nothing stops someone in the control room from adding a second account of
  their own to it, and paying with that.
- A driver sees the id of their truck's contractor, but not its name or rate.

Retries
- A key is kept for eight days. One that an earlier version stored is still kept for just one.
- A refusal may not be kept under its key if the request was malformed, its caller wasn't logged in
  or lacked the role, or the server's memory was half full. Its repeat is then judged afresh.
- Someone who has since been dismissed, from a tank or from the control room, gets 409 `already_done`
  in place of their first reply. So may a repeat whose reply was long, if memory was half full.

Boards, people and limits
- Liters per person counts credited liters at street tanks, on the South African day that their round
  was planned, over all of the neighborhood's street tanks' people, even if a tank is out of service.
  So a replaced tank's people count twice, unless the control room lowers its `people` to 1.
- Anyone in the control room can add someone to it, but only the admin can dismiss them.
- Every space but the ordinary one counts as invisible in a name or a reference. So do joiners, and the
  selector that some emoji have. A stored name stays, and may be sent again with another change.
- Nothing is deleted but a steward's appointment. Accounts are disabled, and tanks and trucks are
  taken out of service. There's no reset for a forgotten password.
- The limits are 1,000 neighborhoods, 200 filling points, 10,000 tanks, 2,000 trucks, 2,000
  contractors, 20 stewards a tank, 100 rounds a day for a driver, and 366 days on a board. A tank
  holds up to 1,000,000 liters for up to 100,000 people, and a truck up to 60,000 liters. A rate is 1
  to 1,000,000 cents per 1,000 liters.
