// Reads the words of a request that follow its tag: VILLAGE AGE, and then each vaccine's dates.
import time { Date }
import ./age { Birth }
import ./card { Entry }
import ./tables { Name }

pub data Request { village: Name, birth: Birth, entries: List<Entry> }

// Something that the worker can put right. It never quotes a word that couldn't be read, which
// might hold anything.
pub type Typo =
  | unknown_village
  | bad_age
  | date_before_vaccine
  | future_date(Date)
  | bad_word(after_vaccine: Name?)

pub fn Typo.explanation(self) -> Text {
  match self {
    :unknown_village => "unknown village"
    :bad_age => "send an age such as 45D, 6W, 14M or 3Y, or a birth date"
    :date_before_vaccine => "name each vaccine before its dates"
    :future_date(date) => "{date} is after today"
    :bad_word(some(vaccine)) => "a word after {vaccine} isn't a vaccine or a date as YYYY-MM-DD"
    :bad_word(none) => "the word after the age isn't a vaccine"
  }
}

pub fn parse(words: [Str], today: Date) -> Request fails Typo {
  village = Name.of(words.first() else fail Typo.unknown_village) else fail Typo.unknown_village
  birth = age.parse(words.get(1) else fail Typo.bad_age, today) else fail Typo.bad_age
  Request { village, birth, entries: parse_entries(words[2..], today) }
}

fn parse_entries(words: [Str], today: Date) -> List<Entry> fails Typo {
  var entries = List<Entry>(), vaccine: Name? = none
  for at, word in words {
    if Name.of(word) is some(name) {
      // A vaccine with no date after it was still given, so it mustn't be dropped.
      has_date = words.get(at + 1) is some(next) and not tables.is_name(next)
      if not has_date { entries.push(Entry { vaccine: name, day: none }) }
      vaccine = name
      continue
    }

    date = Date.parse(word)
    if date is none and word != "?" { fail Typo.bad_word(vaccine) }
    if date is some(given) and given > today { fail Typo.future_date(given) }
    entries.push(Entry {
      vaccine: vaccine else fail Typo.date_before_vaccine,
      day: date?.day_number(),
    })
  }

  entries
}
