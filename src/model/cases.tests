// Tries random tables and cards against the model.
import random
import ../tables { GraceDays }
import ./choice_checks {
  check_best_is_due, check_gives_all_it_can, check_holds, check_is_soonest, check_no_wait_is_missed,
  left_to_wait,
}
import ./drawing { Tightness, random_child, random_program }
import ./judge { Judge }
import ./program { Child, Program, range_days, today }
import ./referral_checks { check_bad_card, is_in_doubt, would_a_birthday_get_a_plan }
import ./replies { plan_in, reply_for }
import ./safety_checks {
  check_can_be_followed, check_following_spoils_nothing, check_goes_on, check_is_safe_and_whole,
  check_spoils_nothing, check_too_old,
}
import ./soonest { soonest_shots }

fn check_random_case(seed: u64, tightness: Tightness) -> Text {
  var rng = random.new(seed)
  program = random_program(edit rng, tightness)
  check_case(program, random_child(edit rng, program, tightness))
}

// Returns the kind of reply that it checked.
fn check_case(program: Program, child: Child) -> Text {
  reply = reply_for(program, child)

  // Whatever a referral is for, it asks for the birth date if that could lift it.
  if reply.starts_with("REFER ") and would_a_birthday_get_a_plan(program, child) {
    expect reply.ends_with("; send the birth date if it's known\n")
  }

  if not program.suits(child.card, child) {
    check_bad_card(program, child, reply)
    return if reply.contains("rough") { "card in doubt" } else { "bad card" }
  }

  judge = Judge(program, child)
  plan = plan_in(reply) else {
    expect reply.contains("no way was found")
      or child.birthdays.size > 1 and reply.contains("rough")
    expect not reply.contains(" on 20")

    // A series can't be stuck if it has a vaccine to itself, and nothing to keep apart from.
    has_singles = program.vaccines.all(vaccine => vaccine.name.size > 1 or not vaccine.card_only)
    has_spacing = program.series.any((_, series) => not series.min_days_after.is_empty())
    if has_singles and not has_spacing { expect not reply.contains("no way") }
    if reply.contains("no way") {
      expect not judge.can_reach(judge.goal(child.card), child.card, today)
    }

    if not reply.contains("rough") { return "no calendar" }
    if is_in_doubt(program, judge, child, reply.words().list()[5]) { return "series in doubt" }

    // Otherwise a rough age is blamed only if it has no calendar, and one of its birthdays has.
    expect not judge.can_reach(judge.goal(child.card), child.card, today)
    expect would_a_birthday_get_a_plan(program, child)
    return "birth date would help"
  }

  check_is_safe_and_whole(program, child, plan)
  is_in_reach = check_spoils_nothing(program, judge, child, plan)
  check_following_spoils_nothing(program, judge, child, plan, is_in_reach)
  check_too_old(judge, child, plan)
  if plan.undated.is_empty() { check_gives_all_it_can(program, judge, child, plan) }
  has_clash = check_best_is_due(program, judge, child, plan)
  check_can_be_followed(program, judge, child, plan)
  if not plan.undated.is_empty() { check_goes_on(program, judge, child, plan) }

  if is_in_reach or plan.undated.is_empty() {
    goal = if is_in_reach { judge.goal(child.card) } else { judge.counts(child.card + plan.shots) }
    check_holds(program, judge, child, plan, soonest_shots(program, judge, child, goal))
  }

  if is_in_reach { check_no_wait_is_missed(program, judge, child, plan) }

  unheld = reply_for(Program { ..program, max_hold_days: 0 }, child)
  soonest = plan_in(unheld) else {
    // Now and then, a hold finishes a series that a rough age leaves unclear in the soonest plan.
    expect unheld.contains("rough")
    return "rescued"
  }

  leaves_out = check_is_soonest(program, judge, child, soonest)
  check_holds(program, judge, child, plan, soonest.shots)
  if plan.visits >= soonest.visits { expect plan == soonest }
  if not is_in_reach { return "fewer doses" }
  if not left_to_wait(plan, judge, soonest.shots).is_empty() { return "waited" }
  if has_clash { return "clash avoided" }
  if leaves_out { return "dose left out" }
  if plan.visits < soonest.visits { "fewer visits" } else { "soonest" }
}

test "a reply agrees with the rules" (seed: u64, tightness: Tightness) {
  _ = check_random_case(seed, tightness)
}

fn check_reaches(kinds: [Str], cases: u64, tightness: Tightness) {
  var reached = Map<Text, Int>()
  for seed in 0..cases { reached.increment(check_random_case(seed, tightness)) }
  for kind in kinds { expect (reached.get(kind) else 0) >= 30 }
}

test "the random cases reach each kind of reply" {
  set_time_limit(120s)
  check_reaches(
    [
      "bad card", "card in doubt", "no calendar", "clash avoided", "dose left out", "fewer visits",
      "soonest",
    ],
    1800,
    :loose,
  )
}

test "tight tables reach calendars in which a series can't have all that its age allows" {
  set_time_limit(300s)
  check_reaches(["fewer doses", "series in doubt"], 1200, :tight)
}

// A young child with a blank card is often old enough for a vaccine, and not yet for a combined
// one.
fn check_young_child(seed: u64) -> Text {
  var rng = random.new(seed)
  program = Program { ..random_program(edit rng, :loose), max_hold_days: 5 + rng.below(25) }
  days_old = rng.below(20)
  check_case(program, Child { birthdays: [today - days_old], age: "{days_old}D", card: [] })
}

test "young children reach calendars in which a vaccine waits for a combined one" {
  set_time_limit(120s)
  expect range_days(0, 599).count(seed => check_young_child(u64(seed)) == "waited") >= 30
}

test "a wait would cost the first of these a dose, and get the second referred" {
  expect check_young_child(4354) == "fewer visits"
  expect check_random_case(21_004, :tight) != "waited"
}

test "these calendars once led to a referral when they were followed" {
  expect check_random_case(each(11_034, 12_271), :tight) == "fewer doses"
}

test "these referrals once blamed a rough age for the wrong series" {
  expect check_random_case(each(11_452, 28_094, 31_314, 34_834), :tight) == "series in doubt"
}

test "these can be finished only on the rough age's later days" {
  _ = check_random_case(each(55_720, 71_813), :tight)
}

test "following this one would spoil a series halfway, for just some birthdays, if all were due" {
  _ = check_random_case(8693, :loose)
}

// Returns the kind of reply that it checked, unless no dose on the card needs any grace.
fn check_with_grace(seed: u64, tightness: Tightness, grace_days: Int) -> Text? {
  var rng = random.new(seed)
  strict = random_program(edit rng, tightness)
  program = Program { ..strict, grace_days }
  child = random_child(edit rng, program, tightness)
  if not strict.suits(child.card, child) { return check_case(program, child) }
  expect reply_for(program, child) == reply_for(strict, child)
  none
}

test "a reply with grace agrees with the rules" (seed: u64, tightness: Tightness, days: GraceDays) {
  _ = check_with_grace(seed, tightness, days)
}

test "cards with early doses reach each kind of reply" {
  set_time_limit(120s)
  var reached = Map<Text, Int>()
  for seed in 0..2000 {
    tightness: Tightness = if seed % 3 == 0 { :tight } else { :loose }
    reached.increment(check_with_grace(u64(seed), tightness, 1 + seed % 7) else continue)
  }

  for kind in ["bad card", "card in doubt", "no calendar", "fewer visits", "soonest"] {
    expect (reached.get(kind) else 0) >= 30
  }
}

test "this one can be finished only by a spaced dose on the same day as the card's last" {
  expect check_with_grace(18_345, :tight, 6) == "fewer doses"
}
