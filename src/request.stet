// Reads the words of a request that follow its tag: VILLAGE AGE, and then each vaccine's dates.
import time { Date }
import ./age { Birth }
import ./card { Entry }
import ./tables { Name }

pub data Request { village: Name, birth: Birth, entries: List<Entry> }

// Something that the worker can put right. It never quotes a word that couldn't be read, which
// might hold anything.
pub type Typo =
  | unknown_village
  | bad_age
  | date_before_vaccine
  | future_date(Date)
  | bad_word(after_vaccine: Name?)

pub fn Typo.explanation(self) -> Text {
  match self {
    :unknown_village => "unknown village"
    :bad_age => "send an age such as 45D, 6W, 14M or 3Y, or a birth date"
    :date_before_vaccine => "name each vaccine before its dates"
    :future_date(date) => "{date} is after today"
    :bad_word(some(vaccine)) => "a word after {vaccine} isn't a vaccine or a date as YYYY-MM-DD"
    :bad_word(none) => "the word after the age isn't a vaccine"
  }
}

// What a card's words mean, for claims to use. Each date or `?` is a dose of the last vaccine that
// was named before it, and a vaccine that's followed by neither is a dose with no date.
pub spec data Written { vaccine: List<u8>, day: Int? }

pub spec fn doses_written(words: [List<u8>]) -> List<Written> { doses_before(words, words.size) }

spec fn doses_before(words: [List<u8>], end: Int) -> List<Written> {
  decreases end

  word = words.get(end - 1) else return []
  is_dose = is_date(word) or not is_date(words.get(end) else "")
  day = if time.parsed_date(word) is some(date) { time.epoch_day(date) } else { none }
  dose = Written { vaccine: vaccine_at(words, end - 1), day }
  doses_before(words, end - 1) + if is_dose { [dose] } else { [] }
}

spec fn is_date(word: [u8]) -> Bool { word == "?" or time.parsed_date(word) is not none }

spec fn vaccine_at(words: [List<u8>], at: Int) -> List<u8> {
  decreases at + 1

  word = words.get(at) else return ""
  if is_date(word) { vaccine_at(words, at - 1) } else { word }
}

pub spec fn written(entry: Entry) -> Written { Written { vaccine: entry.vaccine, day: entry.day } }

pub fn parse(words: [Str], today: Date) -> Request fails Typo {
  claim if succeeds { words.size >= 2 and result.village == words[0] }
  claim if succeeds {
    every born: Date {
      result.birth.has(born) == age.describes(words[1], born, today)
    }
  }

  claim if succeeds { result.birth.latest <= time.epoch_day(today) }
  claim if succeeds { result.entries.map(written) == doses_written(words[2..]) }
  claim if succeeds {
    every entry in result.entries {
      if entry.day is some(day) { day <= time.epoch_day(today) }
    }
  }

  village = Name.of(words.first() else fail Typo.unknown_village) else fail Typo.unknown_village
  birth = age.parse(words.get(1) else fail Typo.bad_age, today) else fail Typo.bad_age
  Request { village, birth, entries: parse_entries(words[2..], today) }
}

fn parse_entries(words: [Str], today: Date) -> List<Entry> fails Typo {
  claim succeeds == every at, word in words {
    tables.is_name(word)
      or at > 0 and (word == "?" or Date.parse(word) is some(date) and date <= today)
  }

  claim if succeeds { result.map(written) == doses_written(words) }
  claim if succeeds {
    every entry in result {
      if entry.day is some(day) { day <= time.epoch_day(today) }
    }
  }

  var entries = List<Entry>(), vaccine: Name? = none
  for at, word in words {
    invariant (vaccine else "") == vaccine_at(words, at - 1)
    invariant if words.get(at) is none or is_date(words[at]) or tables.is_name(words[at]) {
      entries.map(written) == doses_before(words, at)
    }

    if Name.of(word) is some(name) {
      // A vaccine with no date after it was still given, so it mustn't be dropped.
      has_date = words.get(at + 1) is some(next) and not tables.is_name(next)
      if not has_date { entries.push(Entry { vaccine: name, day: none }) }
      vaccine = name
      continue
    }

    date = Date.parse(word)
    if date is none and word != "?" { fail Typo.bad_word(vaccine) }
    if date is some(given) and given > today { fail Typo.future_date(given) }
    entries.push(Entry {
      vaccine: vaccine else fail Typo.date_before_vaccine,
      day: date?.day_number(),
    })
  }

  entries
}
