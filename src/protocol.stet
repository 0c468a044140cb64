// Turns a request's datagram into its reply. README.md describes both.
import time { Date }
import ./tables { Tables }

const max_tag_size = 9

// Returns none for a datagram that isn't a request. No reply is a request, so two servers can't be
// made to answer each other forever.
pub fn reply_to(tables: Tables, today: Date, datagram: [u8]) -> Text? uses nothing {
  // A byte that isn't UTF-8 spoils only the word that it's in.
  text = datagram.upper_ascii().utf8_lossy()
  words = text.words().list()
  if words.first() != "CARD" { return none }
  rest = words[1..]
  if not is_tag(rest.first() else "") { return "ERROR - send a tag of 1 to 9 digits after CARD\n" }
  tag = rest[0]
  village = tables.villages.get(rest.get(1) else "") else return "ERROR {tag} unknown village\n"
  day = village.next_clinic_day(today.day_number()) else return "PLAN {tag} {today}\n"
  "PLAN {tag} {today}\n{Date.from_day_number(day)}\n"
}

// The phone chooses a tag and the reply repeats it, so that a late reply isn't read as another
// child's. It's only digits, which leaves no room for a name.
fn is_tag(word: Str) -> Bool {
  1 <= word.size <= max_tag_size and word.bytes.all(byte => byte.is_digit())
}
