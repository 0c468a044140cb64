// Asks the server, and reads its replies.
import json
import time { Date }
import ../protocol
import ../tables
import ./program { Child, Program, Shot, date_of, today }

pub data Plan {
  due: List<Shot>,
  shots: List<Shot>,
  visits: Int,
  too_old: List<Text>,
  undated: List<Text>,
}

pub fn reply_for(program: Program, child: Child, day: Int = today) -> Text {
  reply_to(program, "{child.age} {card_words(child.card)}", day)
}

pub fn card_words(card: [Shot]) -> Text {
  card.map(shot => "{shot.vaccine} {date_of(shot.day)}").join(" ")
}

pub fn reply_to(program: Program, age_and_card: Str, day: Int = today) -> Text {
  loaded = tables.parse(json.encode(program)) catch e { panic("the tables are refused: {e}") }
  protocol.reply_to(loaded, date_of(day), "CARD 1 V {age_and_card}".pad_end(400))
    else panic("there's no reply")
}

pub fn plan_in(reply: Str) -> Plan? {
  if not reply.starts_with("PLAN ") { return none }
  var plan = Plan { due: [], shots: [], visits: 0, too_old: [], undated: [] }
  for line in reply.lines()[1..] {
    words = line.words().list()
    names: List<Text> = words[1..].filter(word => word != "nothing").map(word => "{word}")
    match words[0] {
      "DUE" => plan.due = names.map(vaccine => Shot { vaccine, day: today })
      "TOO-OLD" => plan.too_old = names
      "UNDATED" => plan.undated = names
      else => {
        day = (Date.parse(words[0]) else panic("a visit begins with its date")).day_number()
        plan.shots += names.map(vaccine => Shot { vaccine, day })
        plan.visits += 1
      }
    }
  }

  plan
}

// What a worker gives by following a reply: all that's due, and what isn't then crossed off.
pub fn Plan.followed(self) -> List<Shot> {
  @due + @shots.filter(shot => {
    is_first = @shots.all(other => other.vaccine != shot.vaccine or other.day >= shot.day)
    not (is_first and @due.any(given => given.vaccine == shot.vaccine))
  })
}

// Returns what has been given by the end of each day that has a dose.
pub fn stages(shots: [Shot]) -> List<List<Shot>> {
  shots.chunks_by(shot => shot.day).map(visit => shots.filter(shot => shot.day <= visit[0].day))
}
