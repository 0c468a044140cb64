// What a PLAN or a PART promises, from the request's words to the reply's, for claims to use.
import time { Date }
import ./age { Birth }
import ./calendar { Calendar }
import ./clinic { Village }
import ./doubt { Doubt, is_split }
import ./group { has_vaccine }
import ./lines { contents, listed_in, refer_line }
import ./record { Dose, Record }
import ./request { Written, doses_written }
import ./rules { are_in_order, is_safe_and_wanted, is_too_old, lacks }
import ./safety { is_one_plan, spoils_nothing }
import ./tables { Name, Tables }

// The groups that a reply sets aside. A PLAN has none, and a PART has some.
pub spec data Referred { doubts: List<Doubt> }

// `words` are those that follow the request's tag.
pub spec fn is_right_calendar(
  tables: Tables,
  today: Date,
  tag: [u8],
  words: [List<u8>],
  reply: [u8],
) -> Bool {
  any referred: Referred {
    any history: Record {
      any plan: Calendar {
        is_reply_from(referred, history, plan, tables, today, tag, words, reply)
      }
    }
  }
}

// The record's own tables have just the series that are planned.
pub spec fn is_reply_from(
  referred: Referred,
  history: Record,
  plan: Calendar,
  tables: Tables,
  today: Date,
  tag: [u8],
  words: [List<u8>],
  reply: [u8],
) -> Bool {
  if words.size < 2 { return false }
  card = doses_written(words[2..])
  top = first_line(referred.doubts, tag, today, words[0], history.birth)
    + referred.doubts.flat_map(refer_line)
  may_be_planned(history.tables, referred.doubts, tables, card)
    and is_record_of(history, today, words[1], doses_planned(history.tables, referred.doubts, card))
    and (any name, village in tables.villages {
      name == words[0] and is_calendar_for(plan, history, village, time.epoch_day(today))
    })
    and reply.starts_with(top)
    and listed_in(reply[top.size..]) == contents(plan)
}

// A PLAN is for the whole tables, and a PART for all but the groups in doubt.
pub spec fn may_be_planned(
  planned: Tables,
  doubts: [Doubt],
  whole: Tables,
  card: [Written],
) -> Bool {
  if doubts.size == 0 { return identical(planned, whole) }
  whole.partial_plans
    and (every dose in card { has_vaccine(whole, dose.vaccine) })
    and is_split(whole, card.map(dose => dose.vaccine), doubts, planned)
}

// A PLAN counts the whole card, and a PART its doses of the planned vaccines.
pub spec fn doses_planned(planned: Tables, doubts: [Doubt], card: [Written]) -> [Written] {
  if doubts.size == 0 { card } else { card.filter(dose => has_vaccine(planned, dose.vaccine)) }
}

// The record has these doses and no others. Its birthdays are those that the age and these doses
// leave possible, so a date that's referred has no say in them.
pub spec fn is_record_of(history: Record, today: Date, age_word: [u8], doses: [Written]) -> Bool {
  is_permutation(history.doses.map(as_written), doses)
    and (every dose in history.doses {
      history.tables.vaccines.has(dose.vaccine) and dose.day <= time.epoch_day(today)
    })
    and are_in_order(history.doses)
    and time.epoch_day(today) - history.birth.earliest <= history.tables.max_age_days
    and has_the_birthdays(history, today, age_word)
}

// Only the age, and the record's own doses, rule a birthday out.
spec fn has_the_birthdays(history: Record, today: Date, age_word: [u8]) -> Bool {
  every born: Date {
    is_before_doses = every dose in history.doses { time.epoch_day(born) <= dose.day }
    is_described = age.describes(age_word, born, today)
    if history.birth.has(born) { is_described } else { not (is_described and is_before_doses) }
  }
}

pub spec fn as_written(dose: Dose) -> Written {
  Written { vaccine: dose.vaccine.name, day: dose.day }
}

pub spec fn is_calendar_for(plan: Calendar, history: Record, village: Village, today: Int) -> Bool {
  at_end = history.doses + plan.doses
  is_safe_and_wanted(history, plan.due_today)
    and is_safe_and_wanted(history, plan.doses)
    and (every dose in plan.due_today { dose.day == today })
    and (every dose in plan.doses { dose.day >= today and village.is_clinic_day(dose.day) })
    and are_in_order(plan.doses)
    and spoils_nothing(history, plan.due_today, village, today)
    and spoils_nothing(history, plan.doses, village, today)
    and is_one_plan(history, plan.due_today, plan.doses, village, today)
    and (every series in plan.too_old {
      is_too_old(history.tables, history.birth, at_end, series, village, today)
    })
    and every series: Name {
      lacks(history.tables, at_end, series)
        == (plan.too_old.has(series) or plan.undated.has(series))
    }
}

pub spec fn first_line(
  doubts: [Doubt],
  tag: [u8],
  today: Date,
  village: [u8],
  birth: Birth,
) -> List<u8> {
  kind = if doubts.size == 0 { "PLAN" } else { "PART" }
  youngest = signed_decimal(time.epoch_day(today) - birth.latest)
  oldest = signed_decimal(time.epoch_day(today) - birth.earliest)
  days = if birth.earliest == birth.latest { youngest } else { youngest + "-" + oldest }
  kind + " " + tag + " " + time.date_text(today) + " " + village + " age " + days + " days\n"
}
