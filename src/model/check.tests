// Checks the reply for one child against the model, and says which kind of reply it was.
import ./choice_checks {
  check_best_is_due, check_gives_all_it_can, check_holds, check_is_soonest, check_no_wait_is_missed,
  left_to_wait,
}
import ./judge { Judge }
import ./program { Child, Program }
import ./referral_checks { check_referral }
import ./replies { Plan, plan_in, reply_for }
import ./safety_checks {
  check_can_be_followed, check_following_spoils_nothing, check_goes_on, check_is_safe_and_whole,
  check_spoils_nothing, check_too_old,
}
import ./soonest { soonest_shots }

pub fn check_case(program: Program, child: Child) -> Text {
  reply = reply_for(program, child)
  plan = plan_in(reply) else return check_referral(program, child, reply)
  expect program.suits(child.card, child)

  judge = Judge(program, child)
  is_in_reach = check_safety(program, judge, child, plan)
  check_choices(program, judge, child, plan, is_in_reach)
  has_clash = check_best_is_due(program, judge, child, plan)
  kind = check_against_unheld(program, judge, child, plan) else return "rescued"
  if not is_in_reach { return "fewer doses" }
  if has_clash and kind != "waited" { "clash avoided" } else { kind }
}

// Returns whether each series could get all the doses that its own maximum age allows.
fn check_safety(program: Program, judge: Judge, child: Child, plan: Plan) -> Bool {
  check_is_safe_and_whole(program, child, plan)
  is_in_reach = check_spoils_nothing(judge, child, plan)
  check_following_spoils_nothing(judge, child, plan, is_in_reach)
  check_too_old(judge, child, plan)
  check_can_be_followed(program, judge, child, plan)
  if not plan.undated.is_empty() { check_goes_on(program, judge, child, plan) }
  is_in_reach
}

// Compares the visits with the model's own calendars.
fn check_choices(program: Program, judge: Judge, child: Child, plan: Plan, is_in_reach: Bool) {
  if plan.undated.is_empty() { check_gives_all_it_can(program, judge, child, plan) }
  if is_in_reach or plan.undated.is_empty() {
    goal = if is_in_reach { judge.goal(child.card) } else { judge.counts(child.card + plan.shots) }
    check_holds(program, judge, child, plan, soonest_shots(program, judge, child, goal))
  }

  if is_in_reach { check_no_wait_is_missed(program, judge, child, plan) }
}

// Compares the visits with the server's own reply with no holds, unless that's a referral.
fn check_against_unheld(program: Program, judge: Judge, child: Child, plan: Plan) -> Text? {
  unheld = reply_for(Program { ..program, max_hold_days: 0 }, child)
  soonest = plan_in(unheld) else {
    // Now and then, a hold finishes a series that a rough age leaves unclear in the soonest plan.
    expect unheld.contains("rough")
    return none
  }

  leaves_out = check_is_soonest(program, judge, child, soonest)
  check_holds(program, judge, child, plan, soonest.shots)
  if plan.visits >= soonest.visits { expect plan == soonest }
  if not left_to_wait(plan, judge, soonest.shots).is_empty() { return "waited" }
  if leaves_out { return "dose left out" }
  if plan.visits < soonest.visits { "fewer visits" } else { "soonest" }
}
