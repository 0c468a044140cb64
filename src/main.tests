// These tests run the real main on a simulated network and clock.
import tasks
import time
import server/scenarios {
  checkpoint, move_clock, run_command, send_sigterm, udp_connect_to, write_bytes,
}
import ./helpers { example_json }

with scenarios

fn set_clock(timestamp: Str) {
  moment = time.parse(timestamp) else panic("that's a timestamp")
  move_clock(moment - Moment.from_ms(checkpoint().at))
}

// Starts the server on a Friday morning.
fn with_server(scenario: fn()) { with_server_for(example_json, scenario) }

fn with_server_for(tables_json: [u8], scenario: fn()) {
  scenarios.run(
    main,
    settings: ["--listen", "127.0.0.1:8090", "--tables", "tables.json"],
    files: [("tables.json", tables_json)],
    () => {
      set_clock("2027-01-08T09:00:00+03:00")
      scenario()
    },
  )
}

// Pads the request, and returns the reply, which is empty if there's none.
fn send(phone: Str, request: Str) -> Text {
  udp_connect_to(phone, 8090)
  write_bytes(phone, request.pad_end(200), 1s).bytes().utf8_lossy()
}

test "a request gets a calendar, a referral or an error" {
  with_server(() => {
    expect send("phone", "CARD 7 KALO 0D").contains("\nDUE BCG OPV0 HEPB\n")
    expect send("phone", "CARD 8 KALO 9Y").starts_with("REFER 8 ")
    expect send("phone", "CARD 9 NOWHERE 0D") == "ERROR 9 unknown village\n"
  })
}

test "phones that ask at once each get their own child's calendar" {
  with_server(() => {
    replies =
      simulate(only: [], () => tasks.map_index(3, i => send("phone-{i}", "CARD {i} KALO {i}D")))
    for i, reply in replies {
      expect reply.starts_with("PLAN {i} 2027-01-08 KALO age {i} days\n")
    }
  })
}

test "a request leaves nothing behind" {
  with_server(() => {
    since = checkpoint()
    first = send("phone", "CARD 1 KALO 2026-06-17")
    for card in ["BCG 2026-06-17", "BCG 2026-06-16", "BCG 17/6/26"] {
      expect send("phone", "CARD 1 KALO 2026-06-17 {card}") != first
    }

    expect send("phone", "CARD 1 KALO 2026-06-17") == first
    expect since.log_lines().is_empty() and since.output() == ""
    expect scenarios.count_files_containing("2026-06-17") == 0
  })
}

test "today changes at midnight in the program's time zone" {
  with_server(() => {
    set_clock("2027-01-08T20:59:00Z")
    expect send("phone", "CARD 1 KALO 0D").starts_with("PLAN 1 2027-01-08")
    set_clock("2027-01-08T21:00:00Z")
    expect send("phone", "CARD 1 KALO 0D").starts_with("PLAN 1 2027-01-09")
  })
}

test "a datagram that isn't a request gets no reply" {
  with_server(() => {
    for text in ["GET / HTTP/1.1", " ", "ERROR 8 unknown village\n", "PLAN 7 2027-01-08\n"] {
      expect send("phone", text) == ""
    }
  })
}

test "the server doesn't start with tables that it can't use" {
  misspelled = example_json.replace("closed", "closde")
  scenarios.run(main, autostart: false, files: [("bad.json", misspelled)], () => {
    refused = run_command("--listen 127.0.0.1:8090 --tables bad.json")
    expect refused.exit_code == 2 and refused.stderr.contains("closde")
    expect run_command("--listen 127.0.0.1:8090 --tables missing.json").exit_code == 2
  })
}

// Returns what the server says as it refuses the example, once `before` is changed to `after`.
fn refusal_with(before: Str, after: Str) -> Text {
  expect example_json.contains(before)
  var message = ""
  changed = example_json.replace(before, after)
  scenarios.run(main, autostart: false, files: [("bad.json", changed)], () => {
    refused = run_command("--listen 127.0.0.1:8090 --tables bad.json")
    expect refused.exit_code == 2
    message = refused.stderr
  })

  message
}

test "a bad date is reported with its village" {
  expect refusal_with(`"2027-03-26"`, `"2027-03-26", "2027-02-30"`)
    .contains(`"villages.KALO.closed[1], line 72": must be a date`)
}

test "a misspelled key is reported with its series" {
  doses = "\"HIB\": \{\n      \"doses\": [\n        \{ \"min_age_days\": 42 },\n        \{ "
  message = refusal_with(doses, doses + `"min_agedays": 70, `)
  expect message.contains("series.HIB.doses[1]") and message.contains("min_agedays isn't allowed")
}

test "the server doesn't start if a village's weeks leave it no regular clinic" {
  ridge = each(`{ "weeks": [2] }`, `{ "weekdays": ["tue"], "weeks": [] }`)
  expect refusal_with(`{ "weekdays": ["tue"], "weeks": [2] }`, ridge).contains("RIDGE")
}

test "the server doesn't start if partial_plans is anything but true or false" {
  value = each(`"yes"`, `"true"`, "1", "null")
  expect refusal_with(`"title"`, `"partial_plans": ` + value + `, "title"`)
    .contains("partial_plans")
}

test "the server doesn't start if grace_days is anything but a whole number from 0 to 7" {
  value = each("8", "-1", `"4"`, "3.5", "true", "null")
  expect refusal_with(`"title"`, `"grace_days": ` + value + `, "title"`).contains("grace_days")
}

test "with the longest grace, the server starts, and counts a dose that's a week early" {
  with_server_for(example_json.replace(`"title"`, `"grace_days": 7, "title"`), () => {
    expect send("phone", "CARD 1 KALO 2026-10-01 OPV 2026-11-05").starts_with("PLAN 1 ")
    expect send("phone", "CARD 2 KALO 2026-10-01 OPV 2026-11-04").starts_with("REFER 2 ")
  })
}

test "SIGTERM stops the server cleanly" {
  with_server(() => {
    since = checkpoint()
    send_sigterm()
    expect since.exit_codes() == [0]
  })
}
