// Has a referral ask for the birth date, if some birthday that a rough age allows would lift it.
import time { DayNumber }
import ./age { Birth }
import ./budget { Meter, Stages }
import ./card { Entry }
import ./clinic { Village }
import ./outline
import ./record { Record }
import ./referral { Referral }
import ./tables { Tables }
import ./way

// Any other reason either asks for the birth date already, or holds for every birthday.
pub fn may_be_lifted(reason: Referral) -> Bool { reason is :series_unfinished(_) }

// Returns the reason to give for this card, which is one of so many `groups` that share the steps.
// It tries no further birthday once its share is spent.
pub fn reason_to_give(
  take reason: Referral,
  tables: Tables,
  birth: Birth,
  entries: [Entry],
  village: Village,
  today: DayNumber,
  groups: Size = 1,
) -> Referral {
  // An exact age is never called rough.
  claim result == old reason or birth.earliest < birth.latest

  if birth.earliest == birth.latest { return reason }
  :series_unfinished(series) = reason else return reason
  history = card.read(tables, birth, entries, today) catch _ { return reason }
  if has_a_birthday_with_a_calendar(history, village, today, groups) {
    :series_unclear(series)
  } else {
    reason
  }
}

fn has_a_birthday_with_a_calendar(
  history: Record,
  village: Village,
  today: DayNumber,
  groups: Size,
) -> Bool {
  var meter = budget.for_birthdays(groups)
  for born in spread_out(history.birth) {
    if has_a_calendar(history.knowing(born), village, today, edit meter) { return true }
    if meter.is_spent() { break }
  }

  false
}

// Charges the meter if there's none, since the next birthday is then tried.
fn has_a_calendar(history: Record, village: Village, today: DayNumber, edit meter: Meter) -> Bool {
  var stages = Stages {}
  soonest = way.soonest(history, village, today, edit stages.soonest)
  meter.charge(stages.steps())

  // With no way there's no calendar, and working out why would only take time.
  if not soonest.way.spoiled.is_empty() { return false }
  _ = outline.decide(history, village, today, soonest, edit stages) catch _ {
    // This counts the soonest way's steps a second time. Without that, more birthdays would be
    // tried before the steps ran out, and a referral could change.
    meter.charge(stages.steps())
    return false
  }

  true
}

// Returns each birthday, in an order that soon covers the whole range, in case the steps run out.
fn spread_out(birth: Birth) -> List<DayNumber> {
  claim every born in result { birth.earliest <= born <= birth.latest }

  var days = Set.of([birth.latest, birth.earliest])
  for stride in [64, 16, 4, 1] {
    for born in birth.earliest..birth.latest by stride { days.add(born) }
  }

  days.keys()
}
