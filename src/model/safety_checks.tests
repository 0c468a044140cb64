// Checks that a PLAN is safe and whole, and that the child can go on from it.
import ./judge { Judge, progress_of }
import ./program { Child, Program, Shot, Village, date_of, days_toward, series_names, today }
import ./replies { Plan, plan_in, reply_for, stages }

pub fn check_is_safe_and_whole(program: Program, child: Child, plan: Plan) {
  for proposed in [plan.due, plan.shots, plan.followed()] {
    expect program.can_give(child, proposed)
  }

  expect plan.shots.all(shot => shot.day >= today and program.village().has_clinic(shot.day))
  expect plan.shots.map(shot => shot.day).is_sorted()
  if program.village().has_clinic(today) {
    expect plan.shots.filter(shot => shot.day == today) == plan.due
  }

  if program.village().is_regular() { expect plan.undated.is_empty() }

  shots = child.card + plan.shots
  for name, series in program.series {
    expect program.lacks(shots, name) == (plan.too_old + plan.undated).has(name)
    if plan.too_old.has(name) {
      expect series.doses[days_toward(shots, name).size].max_age_days is not none
    }
  }
}

// Whichever birthday is the real one, every series can be finished after what's due, and after the
// calendar. If each could get all that its own maximum age allows, it still can. Returns whether
// they could.
pub fn check_spoils_nothing(judge: Judge, child: Child, plan: Plan) -> Bool {
  goal = judge.goal(child.card)
  is_in_reach = judge.can_reach(goal, child.card, today)
  for (given, start) in [(plan.due, today + 1), (plan.shots, judge.last_known_day() + 1)] {
    for born in child.birthdays {
      expect judge.knowing(born).can_finish(child.card + given, start)
    }

    if is_in_reach { expect judge.can_reach(goal, child.card + given, start) }
  }

  is_in_reach
}

// The same holds after following the reply, which costs the child none of the visits' doses.
pub fn check_following_spoils_nothing(judge: Judge, child: Child, plan: Plan, is_in_reach: Bool) {
  shots = child.card + plan.followed()
  day = plan.followed().last()?.day else today

  // A dose that was brought forward can make room for another at the last visit itself.
  for born in child.birthdays { expect judge.as_of(day).knowing(born).can_finish(shots, day) }

  goal = if is_in_reach { judge.goal(child.card) } else { judge.counts(child.card + plan.shots) }
  expect judge.can_reach(goal, shots, judge.last_known_day() + 1)
}

// A series is called too old just if it is, whichever birthday is the real one.
pub fn check_too_old(judge: Judge, child: Child, plan: Plan) {
  end = progress_of(child.card + plan.shots)
  for born in child.birthdays {
    exact = judge.knowing(born)
    for at, name in series_names { expect plan.too_old.has(name) == exact.is_too_old(at, end) }
  }
}

// A worker who gives what's due, or keeps some of the visits, or follows the reply for a while, and
// then asks again, gets a calendar.
pub fn check_can_be_followed(program: Program, judge: Judge, child: Child, plan: Plan) {
  var cards: List<List<Shot>> = [plan.due]
  for given in stages(plan.shots) + stages(plan.followed()) { cards.push_unique(given) }
  for given in cards {
    day = given.last()?.day else today
    _ = ask_again(program, judge.as_of(day), child, given, day)
  }
}

// Keeps every visit, and asks again once there's a clinic on each day after the last known one.
pub fn check_goes_on(program: Program, judge: Judge, child: Child, plan: Plan) {
  day = judge.last_known_day() + 1
  dates = List.filled_by(150, later => date_of(day + later))
  reopened = Program { ..program, villages: Map.of_pairs([("V", Village { dates })]) }
  for later in ask_again(reopened, Judge { ..judge, clinic_days: [day] }, child, plan.shots, day) {
    expect later.undated.is_empty()
  }
}

// Asks with each of the birthdays as the birth date, and returns the calendars.
fn ask_again(program: Program, judge: Judge, child: Child, given: [Shot], day: Int) -> List<Plan> {
  card = child.card + given
  child.birthdays.filter_map(born => {
    reply = reply_for(program, Child { ..child, age: "{date_of(born)}", card }, day)
    if plan_in(reply) is some(plan) { return plan }

    // Unlike a rough age, the birth date can bring a dose within its maximum age where another
    // series holds it up. That's for a clinician, and the first calendar still has to be a way.
    exact = judge.knowing(born)
    expect child.birthdays.size > 1 and reply.contains("no way was found")
    expect not exact.can_reach(exact.goal(card), card, day)
    expect exact.can_finish(card, day)
      or judge.can_come_to(card, day, progress => exact.is_over(progress))
    none
  })
}
