// Checks that a PLAN gives all that it can, as soon as it can, and holds doses only to save visits.
import ./judge { Judge, positions, progress_of }
import ./program { Child, Program, Shot, days_toward, today }
import ./replies { Plan, stages }
import ./soonest { additions, best_first, is_waiting, keeps_up, soonest_shots, waiting_for }

// A series isn't cut short if the soonest calendar with more of it costs the others nothing.
pub fn check_gives_all_it_can(program: Program, judge: Judge, child: Child, plan: Plan) {
  counts = judge.counts(child.card + plan.shots)
  for at, most in judge.goal(child.card) {
    for count in (counts[at] + 1)..=min(most, judge.series[at].doses.size) {
      var higher = copy counts
      higher[at] = count
      if not judge.can_reach(higher, child.card, today) { break }
      expect not judge.is_over(
        progress_of(child.card + soonest_shots(program, judge, child, higher))
      )
    }
  }
}

// A better choice of what's due is passed over only if it would spoil a series, or clash with the
// visits. Returns whether any was passed over for a clash.
pub fn check_best_is_due(program: Program, judge: Judge, child: Child, plan: Plan) -> Bool {
  choices = best_first(program, judge, child.card, today, child)
  expect plan.due.is_empty() or choices.has(plan.due)

  var has_clash = false
  for due in choices {
    if due == plan.due { break }
    more = child.card + due
    if not judge.can_reach(judge.goal(more), more, today + 1) { continue }
    expect may_clash(program, judge, child, Plan { ..plan, due })
    has_clash = true

    // With a clinic today, DUE is just that visit, even if a vaccine waits.
    is_wait = due.any(shot => is_waiting(program, child, shot, plan.shots))
    if is_wait and program.village().has_clinic(today) { break }
  }

  has_clash
}

// It's false if, all through following the reply, each series can get all that its own rules allow.
fn may_clash(program: Program, judge: Judge, child: Child, plan: Plan) -> Bool {
  followed = plan.followed()
  if not program.can_give(child, followed) { return true }

  goal = judge.goal(child.card)
  if not plan.undated.is_empty()
      and not judge.can_reach(goal, child.card + followed, judge.last_known_day() + 1) {
    return true
  }

  stages(followed).any(given => {
    (shots, day) = (child.card + given, given[given.size - 1].day)
    ([judge.as_of(day)] + child.birthdays.map(born => judge.as_of(day).knowing(born))).any(
      later => not later.can_reach(later.goal(shots), shots, day + 1)
    )
  })
}

// No clinic day is passed over on which the child could have had something more, without
// spoiling a series. Returns whether any dose was left out for that reason.
pub fn check_is_soonest(program: Program, judge: Judge, child: Child, plan: Plan) -> Bool {
  var goal = judge.goal(child.card)
  for name in plan.too_old {
    goal[positions(name)[0]] = days_toward(child.card + plan.shots, name).size
  }

  var leaves_out = false
  for day in judge.clinic_days {
    so_far = child.card + plan.shots.filter(shot => shot.day <= day)
    for more in additions(program, judge, so_far, day, child) {
      expect not judge.can_reach(goal, more, day + 1)
      leaves_out = true
    }
  }

  leaves_out
}

// No vaccine at the next clinic costs the child a visit, by putting off a combined one that it
// could have waited for.
pub fn check_no_wait_is_missed(program: Program, judge: Judge, child: Child, plan: Plan) {
  goal = judge.goal(child.card)
  soonest = soonest_shots(program, judge, child, goal)
  for vaccine in program.vaccines {
    waited = waiting_for(program, vaccine.name, judge, child, goal, soonest) else continue

    // It mustn't lose a dose that the plan has, or leave a rough age in doubt.
    (counts, end) = (judge.counts(child.card + waited), progress_of(child.card + waited))
    is_as_good = every at, count in judge.counts(child.card + plan.shots) {
      counts[at] >= count and not judge.is_in_doubt(at, end)
    }

    if is_as_good and keeps_up(program, child, waited, soonest) {
      expect plan.visits <= waited.chunks_by(shot => shot.day).size
    }
  }
}

// Returns the vaccines at the soonest calendar's next clinic that the plan leaves out.
pub fn left_to_wait(plan: Plan, judge: Judge, soonest: [Shot]) -> List<Shot> {
  soonest.filter(shot => shot.day == judge.clinic_days.first() and not plan.shots.has(shot))
}

// Nothing is held at the next clinic but to wait for a combined vaccine, no dose is held too long,
// and holding saves a visit.
pub fn check_holds(program: Program, judge: Judge, child: Child, plan: Plan, soonest: [Shot]) {
  first = judge.clinic_days.first()
  waiting = left_to_wait(plan, judge, soonest)
  expect waiting.all(shot => is_waiting(program, child, shot, plan.shots))
  if waiting.is_empty() {
    expect plan.shots.filter(shot => shot.day == first) == soonest.filter(shot => shot.day == first)
  }

  expect plan.visits < soonest.chunks_by(shot => shot.day).size or plan.shots == soonest
  expect keeps_up(program, child, plan.shots, soonest)
}
