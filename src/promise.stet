// What a PLAN or a PART promises, from the request's words to the reply's, for claims to use.
import time { Date }
import ./age { Birth }
import ./calendar { Calendar }
import ./clinic { Village }
import ./doubt { Doubt, is_split }
import ./group { has_vaccine }
import ./lines { contents, listed_in, refer_line }
import ./record { Dose, Record }
import ./request { Written, doses_written }
import ./rules { are_in_order, is_safe_and_wanted, is_too_old, lacks }
import ./safety { is_one_plan, spoils_nothing }
import ./tables { Name, Tables }

// `words` are those that follow the request's tag.
pub spec fn is_right_plan(
  tables: Tables,
  today: Date,
  tag: [u8],
  words: [List<u8>],
  reply: [u8],
) -> Bool {
  any history: Record {
    any plan: Calendar {
      is_plan_from(history, plan, tables, today, tag, words, reply)
    }
  }
}

pub spec fn is_plan_from(
  history: Record,
  plan: Calendar,
  tables: Tables,
  today: Date,
  tag: [u8],
  words: [List<u8>],
  reply: [u8],
) -> Bool {
  if words.size < 2 { return false }
  heading = first_line("PLAN", tag, today, words[0], history.birth)
  is_record_of(history, tables, today, words[1], words[2..])
    and (any name, village in tables.villages {
      name == words[0] and is_calendar_for(plan, history, village, time.epoch_day(today))
    })
    and reply.starts_with(heading)
    and listed_in(reply[heading.size..]) == contents(plan)
}

// The record has the card's doses and no others, and each birthday that the request leaves
// possible.
pub spec fn is_record_of(
  history: Record,
  tables: Tables,
  today: Date,
  age_word: [u8],
  card: [List<u8>],
) -> Bool {
  identical(history.tables, tables)
    and is_permutation(history.doses.map(as_written), doses_written(card))
    and (every dose in history.doses {
      tables.vaccines.has(dose.vaccine) and dose.day <= time.epoch_day(today)
    })
    and are_in_order(history.doses)
    and time.epoch_day(today) - history.birth.earliest <= tables.max_age_days
    and has_the_birthdays(history, today, age_word)
}

// Only the age, and the record's own doses, rule a birthday out.
spec fn has_the_birthdays(history: Record, today: Date, age_word: [u8]) -> Bool {
  every born: Date {
    is_before_doses = every dose in history.doses { time.epoch_day(born) <= dose.day }
    is_described = age.describes(age_word, born, today)
    if history.birth.has(born) { is_described } else { not (is_described and is_before_doses) }
  }
}

pub spec data Referred { doubts: List<Doubt> }

pub spec fn is_right_part(
  tables: Tables,
  today: Date,
  tag: [u8],
  words: [List<u8>],
  reply: [u8],
) -> Bool {
  tables.partial_plans and any referred: Referred {
    any history: Record {
      any plan: Calendar {
        is_part_from(referred, history, plan, tables, today, tag, words, reply)
      }
    }
  }
}

// The record's own tables have just the series that are planned.
pub spec fn is_part_from(
  referred: Referred,
  history: Record,
  plan: Calendar,
  tables: Tables,
  today: Date,
  tag: [u8],
  words: [List<u8>],
  reply: [u8],
) -> Bool {
  if words.size < 2 { return false }
  card = doses_written(words[2..])
  top = first_line("PART", tag, today, words[0], history.birth)
    + referred.doubts.flat_map(refer_line)
  is_split(tables, card.map(dose => dose.vaccine), referred.doubts, history.tables)
    and is_record_of_rest(history, tables, today, words[1], card)
    and (any name, village in tables.villages {
      name == words[0] and is_calendar_for(plan, history, village, time.epoch_day(today))
    })
    and reply.starts_with(top)
    and listed_in(reply[top.size..]) == contents(plan)
}

// The record has the card's doses of the planned vaccines and no others. Its birthdays are those
// that the age and those doses leave possible, so a date that's referred has no say in them.
pub spec fn is_record_of_rest(
  history: Record,
  tables: Tables,
  today: Date,
  age_word: [u8],
  card: [Written],
) -> Bool {
  planned = card.filter(dose => has_vaccine(history.tables, dose.vaccine))
  (every dose in card { has_vaccine(tables, dose.vaccine) })
    and is_permutation(history.doses.map(as_written), planned)
    and (every dose in history.doses {
      history.tables.vaccines.has(dose.vaccine) and dose.day <= time.epoch_day(today)
    })
    and are_in_order(history.doses)
    and time.epoch_day(today) - history.birth.earliest <= tables.max_age_days
    and has_the_birthdays(history, today, age_word)
}

pub spec fn as_written(dose: Dose) -> Written {
  Written { vaccine: dose.vaccine.name, day: dose.day }
}

pub spec fn is_calendar_for(plan: Calendar, history: Record, village: Village, today: Int) -> Bool {
  at_end = history.doses + plan.doses
  is_safe_and_wanted(history, plan.due_today)
    and is_safe_and_wanted(history, plan.doses)
    and (every dose in plan.due_today { dose.day == today })
    and (every dose in plan.doses { dose.day >= today and village.is_clinic_day(dose.day) })
    and are_in_order(plan.doses)
    and spoils_nothing(history, plan.due_today, village, today)
    and spoils_nothing(history, plan.doses, village, today)
    and is_one_plan(history, plan.due_today, plan.doses, village, today)
    and (every series in plan.too_old {
      is_too_old(history.tables, history.birth, at_end, series, village, today)
    })
    and every series: Name {
      lacks(history.tables, at_end, series)
        == (plan.too_old.has(series) or plan.undated.has(series))
    }
}

pub spec fn first_line(
  kind: [u8],
  tag: [u8],
  today: Date,
  village: [u8],
  birth: Birth,
) -> List<u8> {
  youngest = signed_decimal(time.epoch_day(today) - birth.latest)
  oldest = signed_decimal(time.epoch_day(today) - birth.earliest)
  days = if birth.earliest == birth.latest { youngest } else { youngest + "-" + oldest }
  kind + " " + tag + " " + time.date_text(today) + " " + village + " age " + days + " days\n"
}
