// How a datagram is read and padded. The tests in replies/ cover what a calendar or a referral
// says.
import ./replies/phone { ask, friday }

test "case, spacing and the order of the card don't matter" {
  expect ask(" card 1\tkalo 400d opv 2026-06-01\r\nbcg 2026-01-01  opv 2026-03-01\n", today: friday)
    == ask("CARD 1 KALO 400D BCG 2026-01-01 OPV 2026-03-01 2026-06-01", today: friday)
}

test "a typo gets an error, and no word is skipped" {
  bad_age = "send an age such as 45D, 6W, 14M or 3Y, or a birth date"
  bad_date = "a word after BCG isn't a vaccine or a date as YYYY-MM-DD"
  (words, reason) = each(
    ("", "unknown village"),
    ("14M", "unknown village"),
    ("KALO", bad_age[..]),
    ("KALO 2027-01-09", bad_age[..]),
    ("KALO 1Y 2M", "the word after the age isn't a vaccine"),
    ("KALO 400D 2026-06-01", "name each vaccine before its dates"),
    ("KALO 400D BCG 2027-01-09", "2027-01-09 is after today"),
    ("KALO 400D BCG 2026-02-29", bad_date[..]),
    ("KALO 400D BCG 2026-02-28 1/6/26", bad_date[..]),
  )
  expect ask("CARD 5 {words}", today: friday) == "ERROR 5 {reason}\n"
}

test "bytes that aren't text are a typo" {
  expect ask(concat(["CARD 5 KALO 400D BCG 2026-06-01", [0xff]]))
    .starts_with("ERROR 5 a word after")
}

test "a tag is 1 to 9 digits" {
  expect ask("CARD 012345678 KALO 0D").starts_with("PLAN 012345678 ")
  expect ask("CARD {each("", "AMINA KALO 0D", "0123456789 KALO 0D")}")
    == "ERROR - send a tag of 1 to 9 digits after CARD\n"
}

test "a request may have 4096 bytes" {
  expect ask("CARD 5 KALO 0D", size: 4096).starts_with("PLAN 5 ")
  expect ask("CARD 5 KALO 0D", size: 4097) == "ERROR 5 over 4096 bytes\n"
}

test "a short request is told exactly how far to pad" {
  request = "CARD 5 KALO 0D"
  reply = ask(request, today: friday)
  expect reply.size == 181 and ask(request, today: friday, size: 0) == "PAD 5 61\n"
  expect ask(request, today: friday, size: 60) == "PAD 5 61\n"
  expect ask(request, today: friday, size: 61) == reply
}

test "even the shortest requests have room for a PAD" {
  expect ask("CARD", size: 0) == "PAD - 16\n"
  expect ask("CARD 5", size: 0) == "PAD 5 8\n"
}

test "any request gets a reply, which is short enough and isn't a request" (rest: [u8]) {
  request = concat([each("CARD ", "CARD 5 KALO ", "CARD 5 KALO 9M OPV "), rest])
  reply = ask(request, size: 0)
  expect reply != "no reply" and reply.size <= 3 * request.size
  expect ask(reply, size: 0) == "no reply"
}
