# Notes

## Open questions about the spec
- **What is "dry longest"?** Taken as the earliest time at which a tank ran dry or will, counting
  water on its way. A tank that ran dry yesterday comes before one that ran dry today.
- **What is "need per person"?** Taken as how little water each person has. A load evens out the
  liters per person at its stops, so a tank that is used wastefully doesn't get a larger share.
- **Does the control room's ruling on a dispute count as a confirmation?** Taken as yes, if it lies
  between the driver's and the steward's figures. Without a steward's answer there's no credit.
- **How long is water "on its way"?** Taken as 12 hours at most. After that a stop lapses, since a
  truck that broke down would otherwise keep every other truck from a dry tank.

## Rules that must always hold
1. A driver is never told to drop more than the truck carries.
2. No drop is planned that is more than the tank's estimated room, counting water on its way.
3. Clinics below their reserve come first, and then the tanks that will have been dry longest.
4. A load is shared fairly: it goes to the people on the round who have the least each.
5. A truck is never sent down a road that it can't use.
6. A driver is credited only for confirmed liters, only once, and never on their own word.
7. Only a tank's stewards speak for it, and what anyone said about a delivery is never rewritten.
