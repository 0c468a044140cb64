// Writes a calendar as a reply's lines, each of which is a heading and then some names.
import time { Date }
import ./calendar { Calendar }
import ./doubt { Doubt }
import ./record { Dose }
import ./tables { Name }

// What a worker reads in a text, for claims to use: each name, with its line's heading.
pub spec data Listed { heading: List<u8>, name: List<u8> }

pub spec fn listed_in(text: [u8]) -> List<Listed> { text.parts('\n').flat_map(listed_on_line) }

spec fn listed_on_line(line: [u8]) -> List<Listed> {
  words = line.parts(' ')
  heading = words.first() else return []
  under(heading, words[1..])
}

spec fn under(heading: [u8], names: [List<u8>]) -> List<Listed> {
  names.map(name => Listed { heading, name })
}

// What they have to read there.
pub spec fn contents(plan: Calendar) -> List<Listed> {
  due = plan.due_today.map(dose => dose.vaccine.name)
  under("DUE", if due.size == 0 { ["nothing"] } else { due })
    + plan.doses.map(under_its_date)
    + under("TOO-OLD", plan.too_old)
    + under("UNDATED", plan.undated)
}

spec fn under_its_date(dose: Dose) -> Listed {
  Listed { heading: time.date_text(time.date_of_epoch_day(dose.day)), name: dose.vaccine.name }
}

pub spec fn refer_line(doubt: Doubt) -> List<u8> {
  "REFER " + doubt.series.join(" ") + " see a clinician: " + doubt.reason + "\n"
}

pub fn doubts_text(doubts: [Doubt]) -> Text {
  claim result == doubts.flat_map(refer_line)

  var text = ""
  for doubt in doubts {
    text.add("REFER {doubt.series.join(" ")} see a clinician: {doubt.reason}\n")
  }

  text
}

pub fn calendar_text(plan: Calendar) -> Text {
  claim listed_in(result) == contents(plan)

  var text = ""
  if plan.due_today.is_empty() {
    text.add("DUE nothing\n")
    proof line_reads_back("", "DUE", ["nothing"])
  } else {
    add_line(edit text, "DUE", names(plan.due_today))
  }

  add_visits(edit text, plan.doses)
  if not plan.too_old.is_empty() { add_line(edit text, "TOO-OLD", plan.too_old) }
  if not plan.undated.is_empty() { add_line(edit text, "UNDATED", plan.undated) }
  text
}

fn add_visits(edit text: Text, doses: [Dose]) {
  proved require has_whole_lines(text)
  claim has_whole_lines(text)
  claim listed_in(text) == listed_in(old text) + doses.map(under_its_date)

  visits = doses.chunks_by(dose => dose.day)
  for at, visit in visits {
    invariant has_whole_lines(text)
    invariant listed_in(text)
      == listed_in(old text) + visits[..at].flat_map(each => each).map(under_its_date)

    prove every dose in visit { dose.day == visit[0].day }
    add_line(edit text, "{Date.from_day_number(visit[0].day)}", names(visit))
    prove visit.map(under_its_date) == under(
      time.date_text(time.date_of_epoch_day(visit[0].day)),
      visit.map(dose => dose.vaccine.name),
    )
  }

  prove identical(visits.flat_map(each => each), doses)
}

fn names(doses: [Dose]) -> List<Name> { doses.map(dose => dose.vaccine.name) }

fn add_line(edit text: Text, heading: Str, listed: [Name]) {
  proved require has_whole_lines(text) and is_word(heading) and listed.size > 0
  claim has_whole_lines(text)
  claim listed_in(text) == listed_in(old text) + under(heading, listed)

  proof line_reads_back(text, heading, listed)
  text.add("{heading} {listed.join(" ")}\n")
}

spec fn has_whole_lines(text: [u8]) -> Bool { text.size == 0 or text[text.size - 1] == '\n' }

spec fn is_word(word: [u8]) -> Bool { not word.has(' ') and not word.has('\n') }

proof fn line_reads_back(text: [u8], heading: [u8], words: [List<u8>]) {
  require has_whole_lines(text), is_word(heading), words.size > 0
  require every word in words { is_word(word) }
  claim listed_in(text + heading + " " + words.join(" ") + "\n")
    == listed_in(text) + under(heading, words)

  line = heading + " " + words.join(" ")
  words_read_back(words)
  parts_join(heading, ' ', words.join(" "))
  parts_join(line, '\n', "")
  prove listed_on_line(line) == under(heading, words)
  prove listed_in(line + "\n") == under(heading, words)
  if text.size > 0 {
    before = text[..text.size - 1]
    parts_join(before, '\n', "")
    parts_join(before, '\n', line + "\n")
    prove text == before + "\n"
  }
}

proof fn words_read_back(words: [List<u8>]) {
  require words.size > 0, every word in words { is_word(word) }
  claim words.join(" ").parts(' ') == words and not words.join(" ").has('\n')

  before = words[..words.size - 1]
  if before.size > 0 { words_read_back(before) }
  parts_join(before.join(" "), ' ', words[before.size])
}
