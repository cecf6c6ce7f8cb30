// Every rule that a change to the tables has to follow. What each one tests is a function in
// rules/. Some of those work an answer out again, and mustn't call the code that they check, or one
// slip would change both.
part of state

import ./rules/answers
import ./rules/estimates
import ./rules/lines
import ./rules/plans
import ./rules/rates
import ./rules/setup
import ./rules/statements

pub State is saved_state.Stored {
  keeps_members = true

  // This runs after every change, whichever route or job made it. If a rule is broken, nothing is
  // saved, and the log names the first. One that has a `proved require` is also proved for every
  // route and job. Keep those lines here, since a helper's only reach the routes if its caller has
  // some too.
  fn rules(before: State, after: State, edit tx: Tx) {
    // ## Setting up

    kept_setup = tx.keeps_rule(
      "only the control room sets things up",
      setup.only_control_sets_up(before, after, tx),
    )
    proved require kept_setup

    tx.guard_rule(
      "only the control room sets a tank's capacity",
      setup.only_control_sets_capacity(before, after, tx),
    )

    kept_names =
      tx.keeps_rule("a new name or reference can be read", setup.names_can_be_read(before, after))
    proved require kept_names

    // ## Planning rounds

    kept_plans = tx.keeps_rule("a plan is never changed", plans.never_change(before, after))
    proved require kept_plans

    tx.guard_rule("a round's drops fit in its truck", plans.fit_in_trucks(before, after))

    tx.guard_rule(
      "a drop fits in its tank, with all that's on its way",
      plans.fit_in_tanks(before, after, tx),
    )

    kept_roads = tx.keeps_rule(
      "a truck is only sent where it can go",
      plans.keep_to_usable_roads(before, after),
    )
    proved require kept_roads

    kept_terms = tx.keeps_rule(
      "a stop is planned with its truck's contractor and rate",
      plans.take_contractor_and_rate(before, after),
    )
    proved require kept_terms

    // ## Answering for stops

    kept_confirmations = tx.keeps_rule(
      "a stop is confirmed once, by its tank's steward",
      answers.steward_confirms_once(before, after, tx),
    )
    proved require kept_confirmations

    kept_deliveries = tx.keeps_rule(
      "a stop is reported once, by its driver",
      answers.driver_reports_once(before, after, tx),
    )
    proved require kept_deliveries

    kept_rulings = tx.keeps_rule(
      "a stop is ruled on once, by the control room",
      answers.control_rules_once(before, after, tx),
    )
    proved require kept_rulings

    // ## Estimates

    kept_reports = tx.keeps_rule(
      "only a tank's stewards report its level",
      estimates.only_stewards_report(before, after, tx),
    )
    proved require kept_reports

    tx.guard_rule(
      "a tank gets the water that its stops are said to have brought",
      estimates.count_every_answer(before, after, tx),
    )

    tx.guard_rule(
      "an estimate only moves by a delivery, a report or a setting",
      estimates.move_only_with_cause(before, after, tx),
    )

    kept_fresh = tx.keeps_rule(
      "a late answer about a stop brings no level",
      estimates.take_no_late_level(before, after, tx),
    )
    proved require kept_fresh

    // ## Contractors' rates

    kept_own_rate = tx.keeps_rule(
      "the control room backdates a contractor's own rate",
      rates.control_backdates_own_rate(before, after, tx),
    )
    proved require kept_own_rate

    kept_water =
      tx.keeps_rule("backdating changes no liters", rates.backdating_moves_no_water(before, after))
    proved require kept_water

    kept_impartial_rates = tx.keeps_rule(
      "nobody changes the rate of a contractor that they've driven for",
      rates.not_set_by_own_driver(before, after, tx),
    )
    proved require kept_impartial_rates

    // ## Statements

    kept_control = tx.keeps_rule(
      "only the control room keeps statements",
      statements.only_control_keeps(before, after, tx),
    )
    proved require kept_control

    kept_statements = tx.keeps_rule(
      "a statement only changes by being paid or voided, once",
      statements.close_only_once(before, after),
    )
    proved require kept_statements

    kept_lines =
      tx.keeps_rule("a statement's lines never change", statements.keep_their_lines(before, after))
    proved require kept_lines

    kept_numbers = tx.keeps_rule(
      "a contractor's statements are numbered from 1",
      statements.are_numbered_in_order(before, after),
    )
    proved require kept_numbers

    kept_two = tx.keeps_rule(
      "a statement is signed in person, and not paid by its issuer",
      statements.take_two_people(before, after, tx),
    )
    proved require kept_two

    kept_impartial = tx.keeps_rule(
      "nobody issues, pays or voids for their own driving",
      statements.not_signed_by_own_driver(before, after, tx),
    )
    proved require kept_impartial

    kept_voids = tx.keeps_rule(
      "only the latest statement is voided",
      statements.only_latest_is_voided(before, after),
    )
    proved require kept_voids

    // ## Their lines

    tx.guard_rule(
      "a stop is unbilled while what it has earned differs from what's billed",
      lines.are_marked_when_due(before, after),
    )

    tx.guard_rule(
      "a statement bills its contractor's credit up to its day",
      lines.bill_all_that_is_due(before, after),
    )

    tx.guard_rule(
      "a line is void when its statement is",
      lines.are_voided_with_statement(before, after),
    )
  }
}
