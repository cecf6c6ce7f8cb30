// Every rule that a change to the tables has to follow. Each is a function in rules/, which gives
// it the name that the log shows. One that calls `keeps_rule` is proved for every route and job,
// and one that calls `guard_rule` is only checked.
//
// Some of them work an answer out again, with their own figures. They mustn't call the code that
// they check, or one slip would change both.
import server/saved_state { Tx }
import ./rules/answers
import ./rules/estimates
import ./rules/lines
import ./rules/plans
import ./rules/rates
import ./rules/setup
import ./rules/statements
import ./state { State }

// The log names the first rule that's broken.
pub fn guard_all(before: State, after: State, edit tx: Tx) {
  setup.only_control_sets_up(before, after, edit tx)
  setup.only_control_sets_capacity(before, after, edit tx)
  setup.names_can_be_read(before, after, edit tx)

  plans.never_change(before, after, edit tx)
  plans.fit_in_trucks(before, after, edit tx)
  plans.fit_in_tanks(before, after, edit tx)
  plans.keep_to_usable_roads(before, after, edit tx)
  plans.take_contractor_and_rate(before, after, edit tx)

  answers.steward_confirms_once(before, after, edit tx)
  answers.driver_reports_once(before, after, edit tx)
  answers.control_rules_once(before, after, edit tx)

  estimates.only_stewards_report(before, after, edit tx)
  estimates.count_every_answer(before, after, edit tx)
  estimates.move_only_with_cause(before, after, edit tx)
  estimates.take_no_late_level(before, after, edit tx)

  rates.control_backdates_own_rate(before, after, edit tx)
  rates.backdating_moves_no_water(before, after, edit tx)
  rates.not_set_by_own_driver(before, after, edit tx)

  statements.only_control_keeps(before, after, edit tx)
  statements.close_only_once(before, after, edit tx)
  statements.keep_their_lines(before, after, edit tx)
  statements.are_numbered_in_order(before, after, edit tx)
  statements.take_two_people(before, after, edit tx)
  statements.not_signed_by_own_driver(before, after, edit tx)
  statements.only_latest_is_voided(before, after, edit tx)

  lines.are_marked_when_due(before, after, edit tx)
  lines.bill_all_that_is_due(before, after, edit tx)
  lines.are_voided_with_statement(before, after, edit tx)
}
