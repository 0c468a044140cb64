// Has a referral ask for the birth date, if some birthday that a rough age allows would lift it.
import time { DayNumber }
import ./age { Birth }
import ./calendar
import ./card { Entry }
import ./clinic { Village }
import ./record { Record }
import ./referral { Referral }
import ./tables { Tables }
import ./way { Budget }

// Any other reason either asks for the birth date already, or holds for every birthday.
pub fn may_be_lifted(reason: Referral) -> Bool { reason is :series_unfinished(_) }

// Returns the reason to give for this card. It tries no further birthday once `steps` are spent.
pub fn reason_to_give(
  take reason: Referral,
  tables: Tables,
  birth: Birth,
  entries: [Entry],
  village: Village,
  today: DayNumber,
  steps: Int = way.max_steps,
) -> Referral {
  // An exact age is never called rough.
  claim result == old reason or birth.earliest < birth.latest

  if birth.earliest == birth.latest { return reason }
  :series_unfinished(series) = reason else return reason
  history = card.read(tables, birth, entries, today) catch _ { return reason }
  if has_a_birthday_with_a_calendar(history, village, today, steps) {
    :series_unclear(series)
  } else {
    reason
  }
}

fn has_a_birthday_with_a_calendar(
  history: Record,
  village: Village,
  today: DayNumber,
  steps: Int,
) -> Bool {
  var budget = Budget()
  for born in spread_out(history.birth) {
    if calendar.can_be_made(history.knowing(born), village, today, edit budget) { return true }
    if budget.spent_in_all() > steps { break }
  }

  false
}

// Returns each birthday, in an order that soon covers the whole range, in case the steps run out.
fn spread_out(birth: Birth) -> List<DayNumber> {
  claim every born in result { birth.earliest <= born <= birth.latest }

  var days = Set.of([birth.latest, birth.earliest])
  for stride in [64, 16, 4, 1] {
    for born in birth.earliest..birth.latest by stride { days.add(born) }
  }

  days.keys()
}
