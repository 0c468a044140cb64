// The vaccination program's tables, as its operator writes them in JSON.
import json { Json }
import tzdata
import zone
import ./clinic { Village }

const max_name_size = 16

// A name is one word that's easy to type on a phone, and can't be taken for a date or an age.
pub fn is_name(word: Str) -> Bool {
  1 <= word.size <= max_name_size
    and word[0] is 'A'..='Z'
    and word.bytes.all(byte => byte is 'A'..='Z' | '0'..='9' | '-')
}

pub type Name = Text
  where is_name(it), "must be 1 to 16 capital letters, digits or hyphens, and begin with a letter"

pub type ZoneName = Text where tzdata.load(it) is not none, "must be a zone such as Africa/Nairobi"

pub data Tables is Json { time_zone: ZoneName, villages: Map<Name, Village> }

pub fn Tables.zone(self) -> zone.Zone {
  tzdata.load(@time_zone) else panic("a ZoneName is in the database")
}
