// One stop on a round: what was planned, what each side says was delivered, and what that earns.
import json { Json }
import time { Date }
import server/store
import ./amounts { Liters }
import ./calendar
import ./money { Amount, Hire, Rate }
import ./names { Note }
import ./tank { Kind }

// This long after its stop was planned, a truck is no longer expected.
const time_to_arrive = 12h

// For this long after a driver's report, a confirmation may say what the tank holds.
const time_to_give_level = 1h

// `neighborhood` and `kind` are the tank's, which never change. `hire` is the truck's contractor
// and their rate, as they were when the stop was planned.
pub data Plan {
  round: Text,
  driver: Text,
  truck: Text,
  tank: Text,
  neighborhood: Text,
  kind: Kind,
  liters: Liters,
  at: Moment,
  hire: Hire? = none,
}

pub fn Plan.lapses_at(self) -> Moment { @at + time_to_arrive }

pub fn Plan.day(self) -> Date { calendar.day_of(@at) }

// Someone's word on how much was delivered.
pub data Answer is Json { person: Text, liters: Liters, note: Note, at: Moment }

pub type Stop {
  pub readonly plan: Plan,
  pub readonly delivery: Answer? = none,      // the driver's
  pub readonly confirmation: Answer? = none,  // a steward's
  pub readonly ruling: Answer? = none,        // the control room's, which is final
  pub readonly is_called_off: Bool = false,
}
  claim if @delivery is some(said) { said.person == @plan.driver and said.liters <= @plan.liters }
  claim if @confirmation is some(said) {
    said.person != @plan.driver and said.liters <= @plan.liters
  }
  claim if @ruling is some(ruled) {
    said = @delivery?.liters
    @confirmation is some(seen)
      and said != seen.liters
      and min(said else 0, seen.liters) <= ruled.liters <= max(said else 0, seen.liters)
      and ruled.person != @plan.driver
      and ruled.person != seen.person
  }

pub Stop is store.Row

pub type Status = on_the_way | called_off | skipped | unconfirmed | confirmed | disputed | settled
pub Status is Json

pub type Refusal =
  | wrong_person
  | over_plan
  | already_answered
  | not_reported
  | not_disputed
  | outside_dispute

pub fn Stop.new(take plan: Plan) -> Stop { Stop { plan } }

spec fn Stop.is_in_dispute(self) -> Bool {
  @delivery is some(said)
    and @confirmation is some(seen)
    and said.liters != seen.liters
    and @ruling is none
}

pub fn Stop.status(self) -> Status {
  // A stop holds its room in the tank until someone speaks of it, or it's called off.
  claim (result is :on_the_way)
    == (@delivery is none and @confirmation is none and not @is_called_off)

  // The control room is shown every disagreement that it hasn't settled, and nothing else.
  claim (result is :disputed) == @is_in_dispute()

  if @ruling is not none { return :settled }

  match (@delivery?.liters, @confirmation?.liters) {
    (none, none) => if @is_called_off { :called_off } else { :on_the_way }
    (some(0), none | some(0)) => :skipped
    (some(_), none) => :unconfirmed
    (none, some(_)) => :confirmed
    (some(said), some(seen)) => if said == seen { :confirmed } else { :disputed }
  }
}

// The liters that the driver is credited with. Until a dispute is settled, that's as much as both
// sides agree on.
pub fn Stop.credited(self) -> Liters {
  claim result <= @plan.liters
  claim if result > 0 {
    @confirmation is some(seen)
      and seen.person != @plan.driver
      and result <= (@ruling?.liters else seen.liters)
  }

  // What both sides vouch for is never held back, and only a ruling holds back a steward's word.
  claim if @confirmation is some(seen) {
    result >= min(seen.liters, @delivery?.liters else @ruling?.liters else seen.liters)
  }

  // A ruling is paid in full. Without one, nobody is paid for water that they say they didn't
  // bring.
  claim if @ruling is some(ruled) { result == ruled.liters }
  claim if @ruling is none and @delivery is some(said) { result <= said.liters }

  if @ruling is some(ruled) { return ruled.liters }
  seen = @confirmation?.liters else return 0
  min(seen, @delivery?.liters else seen)
}

// The rate that the stop is paid at, given any that was backdated to it. With no contractor,
// there's none.
pub fn Stop.rate(self, backdated: Rate?) -> Rate? {
  hire = try @plan.hire
  backdated else hire.rate
}

// The credit and its worth, which is what the stop's contractor is owed. With none, that's nothing.
pub fn Stop.earned(self, backdated: Rate?) -> Amount {
  claim if @plan.hire is none { result == Amount { liters: 0, cents: 0 } }
  claim if @plan.hire is some(hire) {
    result.liters == @credited()
      and -500 < result.cents * 1000 - @credited() * (backdated else hire.rate) <= 500
  }

  rate = @rate(backdated) else return Amount { liters: 0, cents: 0 }
  Amount { liters: @credited(), cents: money.worth(@credited(), rate) }
}

// The liters that the driver reported beyond their credit, while they may yet be credited.
pub fn Stop.held(self) -> Int {
  claim result
    == if @delivery is some(said) and @ruling is none {
      max(said.liters - (@confirmation?.liters else 0), 0)
    } else {
      0
    }

  said = @delivery else return 0
  if @status() is :unconfirmed | :disputed { said.liters - @credited() } else { 0 }
}

// The liters that are taken to have gone into the tank, or none if nobody has said.
pub fn Stop.poured(self) -> Liters? {
  claim (result is none) == (@delivery is none and @confirmation is none)

  // No liter is paid for that the tank isn't told of, and a steward outranks the driver.
  claim @credited() <= (result else 0) <= @plan.liters
  claim if @ruling is some(ruled) { result == ruled.liters }
  claim if @ruling is none and @confirmation is some(seen) { result == seen.liters }
  claim if @confirmation is none and @delivery is some(said) { result == said.liters }

  @ruling?.liters else @confirmation?.liters else @delivery?.liters
}

// Nothing says when a confirmation's level was read, so it's only taken as current until this time.
pub fn Stop.level_goes_stale_at(self) -> Moment {
  if @delivery is some(said) { said.at + time_to_give_level } else { @plan.lapses_at() }
}

// Stops waiting for the truck. If it came after all, both sides can still say so.
pub fn Stop.call_off(edit self) {
  if @status() is :on_the_way { @is_called_off = true }
}

pub fn Stop.deliver(edit self, take answer: Answer) {
  claim succeeds
    == (answer.person == @plan.driver
      and old @delivery is none
      and @ruling is none
      and answer.liters <= @plan.liters)
  claim self == if succeeds { Stop { ..old self, delivery: answer } } else { old self }

  if answer.person != @plan.driver { fail Refusal.wrong_person }
  if @delivery is not none or @ruling is not none { fail Refusal.already_answered }
  if answer.liters > @plan.liters { fail Refusal.over_plan }
  @delivery = answer
}

pub fn Stop.confirm(edit self, take answer: Answer) {
  claim succeeds
    == (answer.person != @plan.driver
      and old @confirmation is none
      and answer.liters <= @plan.liters
      and (answer.liters > 0 or @delivery is not none))
  claim self == if succeeds { Stop { ..old self, confirmation: answer } } else { old self }

  if answer.person == @plan.driver { fail Refusal.wrong_person }
  if @confirmation is not none { fail Refusal.already_answered }
  if answer.liters > @plan.liters { fail Refusal.over_plan }

  // The truck may yet come, and its room in the tank mustn't be given to another.
  if answer.liters == 0 and @delivery is none { fail Refusal.not_reported }
  @confirmation = answer
}

// Ends a dispute, at either side's figure or between them. A stop that only its steward has
// answered may have been confirmed by mistake, so it takes any figure from 0 to theirs.
pub fn Stop.settle(edit self, take answer: Answer) {
  claim succeeds
    == (old @ruling is none
      and @confirmation is some(seen)
      and answer.person != @plan.driver
      and answer.person != seen.person
      and if @delivery is some(said) {
        (old self).is_in_dispute()
          and min(said.liters, seen.liters) <= answer.liters <= max(said.liters, seen.liters)
      } else {
        answer.liters <= seen.liters
      })

  claim self == if succeeds { Stop { ..old self, ruling: answer } } else { old self }

  // Credit that its driver hasn't vouched for can always be taken back, until there's a ruling.
  claim if old @ruling is none
      and (@delivery?.liters else 0) <= answer.liters < (old self).credited()
      and answer.person != @plan.driver
      and answer.person != @confirmation?.person {
    succeeds and @credited() == answer.liters and @poured() == answer.liters
  }

  if @ruling is not none { fail Refusal.already_answered }
  seen = @confirmation else fail Refusal.not_disputed
  if @delivery?.liters == seen.liters { fail Refusal.not_disputed }
  if answer.person == @plan.driver or answer.person == seen.person { fail Refusal.wrong_person }

  said = @delivery?.liters else 0
  if not min(said, seen.liters) <= answer.liters <= max(said, seen.liters) {
    fail Refusal.outside_dispute
  }

  @ruling = answer
}
