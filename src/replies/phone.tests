// Asks as a phone does, for the tests of whole replies.
import ../helpers { date, example_tables }
import ../protocol
import ../tables { GraceDays, Tables }

// In the example, TOWN and KALO have a clinic on this Friday, and no village has one the day after.
pub const friday: Str = "2027-01-08"
const saturday: Str = "2027-01-09"

// Pads the request with spaces, if it's shorter than `size`.
pub fn ask(
  request: [u8],
  tables: Tables = example_tables(),
  today: Str = saturday,
  size: Size = 400,
) -> Text {
  datagram = concat([request, " ".repeat(max(size - request.size, 0))])
  protocol.reply_to(tables, date(today), datagram) else "no reply"
}

pub fn with_parts(tables: Tables = example_tables()) -> Tables {
  Tables { ..tables, partial_plans: true }
}

pub fn with_grace(grace_days: GraceDays) -> Tables { Tables { ..example_tables(), grace_days } }
