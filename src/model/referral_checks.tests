// Checks that a referral is called for, and gives the right reason.
import ../helpers { rough_age }
import ./judge { Judge, positions, progress_of }
import ./program { Child, Program, date_of, days_toward, today }
import ./replies { reply_for }
import ./soonest { additions, soonest_shots }

// Returns the kind of referral that it checked.
pub fn check_referral(program: Program, child: Child, reply: Str) -> Text {
  expect reply.starts_with("REFER ")

  // Whatever a referral is for, it asks for the birth date if that could lift it.
  if would_a_birthday_get_a_plan(program, child) { expect reply.ends_with(" {rough_age}\n") }
  if program.suits(child.card, child) { return check_no_calendar(program, child, reply) }

  check_bad_card(program, child, reply)
  if reply.contains("rough") { "card in doubt" } else { "bad card" }
}

// A sound card is referred only if some series can't be finished, or can't be judged.
fn check_no_calendar(program: Program, child: Child, reply: Str) -> Text {
  expect reply.contains("no way was found") or child.birthdays.size > 1 and reply.contains("rough")
  expect not reply.contains(" on 20")

  // A series can't be stuck if it has a vaccine to itself, and nothing to keep apart from.
  has_singles = program.vaccines.all(vaccine => vaccine.name.size > 1 or not vaccine.card_only)
  has_spacing = program.series.any((_, series) => not series.min_days_after.is_empty())
  if has_singles and not has_spacing { expect not reply.contains("no way") }

  judge = Judge(program, child)
  if reply.contains("rough") and is_in_doubt(program, judge, child, reply.words().list()[5]) {
    return "series in doubt"
  }

  expect not judge.can_reach(judge.goal(child.card), child.card, today)
  if not reply.contains("rough") { return "no calendar" }

  // With no series in doubt, a rough age is blamed only if one of its birthdays has a calendar.
  expect would_a_birthday_get_a_plan(program, child)
  "birth date would help"
}

// The first dose that isn't right for every birthday is named, and a rough age is blamed only if
// one of that dose's ages is right for some birthdays and wrong for others.
fn check_bad_card(program: Program, child: Child, reply: Str) {
  card = child.card.sorted_by(shot => shot.day)
  var at = 0
  while program.suits(card[..at + 1], child) { at += 1 }
  shot = card[at]
  expect reply.starts_with("REFER 1 see a clinician: {shot.vaccine} on {date_of(shot.day)} ")
  if not reply.contains("rough") {
    expect not child.birthdays.any(born => program.allows(card[..at + 1], born))
    return
  }

  expect program.series.any((name, series) => {
    rule = series.doses.get(days_toward(card[..at], name).size) else series.extra else return false
    of_age = child.birthdays.count(born => program.is_of_age(rule, shot, born))
    shot.vaccine.contains(name) and 0 < of_age < child.birthdays.size
  })
}

// Whether the series could come to a dose that's in time for some birthdays and too late for
// others.
fn is_in_doubt(program: Program, judge: Judge, child: Child, series: Str) -> Bool {
  at = positions(series)[0]

  // What's due may be given today, with or without a clinic.
  starts = [child.card] + additions(program, judge, child.card, today, child)
  could_be = starts.any(
    shots => judge.can_come_to(shots, today, progress => judge.is_in_doubt(at, progress))
  )
  if not could_be { return false }

  // With a clinic today, only the soonest calendar can raise that doubt.
  goal = judge.goal(child.card)
  if judge.clinic_days.first() == today and judge.can_reach(goal, child.card, today) {
    end = progress_of(child.card + soonest_shots(program, judge, child, goal))
    return judge.is_in_doubt(at, end) or end[at].count < goal[at]
  }

  true
}

fn would_a_birthday_get_a_plan(program: Program, child: Child) -> Bool {
  child.birthdays.any(
    born => reply_for(program, Child { ..child, age: "{date_of(born)}" }).starts_with("PLAN ")
  )
}
