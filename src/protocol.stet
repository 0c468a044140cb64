// Turns a request's datagram into its reply. README.md describes both.
import time { Date }
import ./age { Birth }
import ./calendar
import ./card { Entry }
import ./clinic { Village }
import ./doubt { Doubt }
import ./group
import ./lines { calendar_text, doubts_text }
import ./promise { is_right_calendar }
import ./referral { Referral }
import ./request { Request, Typo }
import ./rough
import ./tables { Tables }

const max_request_size = 4096  // room for over 350 dates
const max_tag_size = 9

// A datagram's sender can be forged, so a long reply to a short request could flood a stranger.
// This is the ratio that QUIC allows, and keeping to it needs no state.
const max_amplification = 3

// Only a request gets a reply, which either proposes nothing, or is a calendar for just the child
// that the datagram describes.
pub spec fn is_right_reply(tables: Tables, today: Date, datagram: [u8], reply: [u8]) -> Bool {
  words = words_in(datagram)
  if words.first() != "CARD" { return false }
  proposes_nothing(reply)
    or words.size >= 2 and is_right_calendar(tables, today, words[1], words[2..], reply)
}

spec fn words_in(datagram: [u8]) -> List<List<u8>> {
  datagram.map(byte => byte.upper_ascii()).utf8_lossy().word_list()
}

spec fn proposes_nothing(reply: [u8]) -> Bool {
  reply.starts_with("ERROR ") or reply.starts_with("REFER ") or reply.starts_with("PAD ")
}

// Returns none for a datagram that isn't a request. No reply is a request, so two servers can't be
// made to answer each other forever.
pub fn reply_to(tables: Tables, today: Date, datagram: [u8]) -> Text? uses nothing {
  claim if result is some(reply) { reply.size <= 3 * datagram.size }
  claim if result is some(reply) { is_right_reply(tables, today, datagram, reply) }

  // Twelve bytes leave room for any PAD.
  claim if words_in(datagram).first() == "CARD" and datagram.size >= 12 { result is not none }

  // A byte that isn't UTF-8 spoils only the word that it's in.
  text = datagram.upper_ascii().utf8_lossy()
  words = text.words().list()
  if words.first() != "CARD" { return none }
  tag = words.get(1) else ""
  if not is_tag(tag) {
    return fitted("ERROR - send a tag of 1 to 9 digits after CARD\n", "-", datagram.size)
  }

  if datagram.size > max_request_size {
    return fitted("ERROR {tag} over {max_request_size} bytes\n", tag, datagram.size)
  }

  fitted(full_reply(tables, today, tag, words[2..]), tag, datagram.size)
}

// In place of a reply that's too long, tells the phone how many bytes to pad its request to.
fn fitted(take reply: Text, tag: Str, request_size: Size) -> Text? {
  needed = reply.size.ceil_div(max_amplification)
  proof number_reads_back(needed, 0)  // It has at most 19 digits.
  if request_size >= needed { return reply }
  notice = "PAD {tag} {needed}\n"
  if notice.size <= max_amplification * request_size { notice } else { none }
}

fn full_reply(tables: Tables, today: Date, tag: Str, words: [Str]) -> Text {
  claim proposes_nothing(result) or is_right_calendar(tables, today, tag, words, result)

  calendar_for(tables, today, tag, words) catch e {
    match e {
      Typo(typo) => "ERROR {tag} {typo.explanation()}\n"
      Referral(reason) => "REFER {tag} see a clinician: {reason.explanation()}\n"
    }
  }
}

// The phone chooses a tag and the reply repeats it, so that a late reply isn't read as another
// child's. It's only digits, which leaves no room for a name.
fn is_tag(word: Str) -> Bool {
  1 <= word.size <= max_tag_size and word.bytes.all(byte => byte.is_digit())
}

// A request that has been read, with all that's needed to answer it.
type Question {
  tables: read Tables,
  today: Date,
  tag: Str,
  words: [Str],
  asked: read Request,
  village: read Village,
}
  claim were_asked(@tables, @today, @words, @asked, @village)

// Whether the request and the village are those that the words give.
spec fn were_asked(
  tables: Tables,
  today: Date,
  words: [List<u8>],
  asked: Request,
  village: Village,
) -> Bool {
  words.size >= 2
    and asked.village == words[0]
    and (tables.villages.get(asked.village) is some(named) and identical(named, village))
    and (every born: Date {
      asked.birth.has(born) == age.describes(words[1], born, today)
    })
    and asked.entries.map(request.written) == request.doses_written(words[2..])
    and every entry in asked.entries {
      if entry.day is some(day) { day <= time.epoch_day(today) }
    }
}

// Returns a PLAN, or else a PART.
fn calendar_for(tables: Tables, today: Date, tag: Str, words: [Str]) -> Text fails Typo | Referral {
  claim if succeeds { is_right_calendar(tables, today, tag, words, result) }

  asked = request.parse(words, today)
  village = tables.villages.get(asked.village) else fail Typo.unknown_village
  question = Question { tables, today, tag, words, asked, village }
  question.plan(tables, asked.entries, doubts: []) catch reason {
    if tables.partial_plans and question.part() is some(reply) { return reply }

    day = today.day_number()
    fail rough.reason_to_give(reason, tables, asked.birth, asked.entries, village, day)
  }
}

// Fails if something puts every series in doubt. Returns none if there's no PART for any other
// reason, and then the first referral stands.
fn Question.part(self) -> Text? fails Referral {
  proved require @tables.partial_plans
  claim if succeeds and result is some(reply) {
    is_right_calendar(@tables, @today, @tag, @words, reply)
  }

  day = @today.day_number()
  birth = card.birthdays(@tables, @asked.birth, @asked.entries, day)
  split = try doubt.split(@tables, birth, @asked.entries, @village, day)

  // The planned vaccines' entries are what the words say of those vaccines.
  spec written = request.doses_written(@words[2..])
  proof planned_entries_are_written(@asked.entries, split.rest.tables)
  prove identical(
    written.map(dose => dose.vaccine),
    @asked.entries.map(entry => entry.vaccine.bytes),
  )
  reply = @plan(split.rest.tables, split.rest.entries, split.doubts) catch _ { return none }

  // No request could be padded enough for a longer one.
  if reply.size <= max_amplification * max_request_size { reply } else { none }
}

// Returns the reply with a calendar for the `planned` series, whose doses on the card are
// `entries`. It's a PLAN if there are no doubts, and otherwise a PART.
fn Question.plan(self, planned: Tables, entries: [Entry], doubts: [Doubt]) -> Text fails Referral {
  spec written = request.doses_written(@words[2..])
  proved require promise.may_be_planned(planned, doubts, @tables, written)
  proved require identical(
    entries.map(request.written),
    promise.doses_planned(planned, doubts, written),
  )
  proved require every entry in entries {
    if entry.day is some(day) { day <= time.epoch_day(@today) }
  }

  claim if succeeds { is_right_calendar(@tables, @today, @tag, @words, result) }

  // A date that's referred may be a slip, so a PART too starts from the age as it was sent.
  history = card.read(planned, @asked.birth, entries, @today.day_number())
  plan = calendar.make(history, @village, @today.day_number())
  kind = if doubts.is_empty() { "PLAN" } else { "PART" }
  days = age_text(history.birth, @today)
  heading = "{kind} {@tag} {@today} {@asked.village} age {days} days\n"
  reply = heading + doubts_text(doubts) + calendar_text(plan)
  prove heading == promise.first_line(doubts, @tag, @today, @words[0], history.birth)

  // The record's doses are the entries, in another order.
  spec doses = promise.doses_planned(planned, doubts, written)
  prove is_permutation(history.doses.map(promise.as_written), doses) by {
    in_order = history.doses.map(card.as_entry)
    prove identical(history.doses.map(promise.as_written), in_order.map(request.written))
    permutation_map(in_order, entries, request.written)
  }

  prove promise.is_record_of(history, @today, @words[1], doses)
  prove promise.is_calendar_for(plan, history, @village, time.epoch_day(@today))
  spec referred = promise.Referred { doubts }
  prove promise.is_reply_from(referred, history, plan, @tables, @today, @tag, @words, reply)
  reply
}

proof fn planned_entries_are_written(entries: [Entry], planned: Tables) {
  claim identical(
    entries.filter(entry => group.has_vaccine(planned, entry.vaccine)).map(request.written),
    entries.map(request.written).filter(dose => group.has_vaccine(planned, dose.vaccine)),
  )
}

// The worker sees the age that was used, and so can catch a slip in typing it.
fn age_text(birth: Birth, today: Date) -> Text {
  (youngest, oldest) = (today.day_number() - birth.latest, today.day_number() - birth.earliest)
  if youngest == oldest { "{youngest}" } else { "{youngest}-{oldest}" }
}
