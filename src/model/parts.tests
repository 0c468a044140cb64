// Tries partial plans on random tables and cards. It works out the groups by itself, and builds the
// reply that it expects from the server's replies without the key, which cases.tests checks.
import random { Rng }
import ../tables { GraceDays }
import ./drawing { Tightness, random_rule, random_village }
import ./program {
  Program, Rule, Series, Shot, Vaccine, birthdays_at, date_of, kept_program, on_card, today,
}
import ./replies { Plan, card_words, plan_in, reply_to }

const series_names: List<Text> = ["A", "B", "C", "D", "E", "F"]

// A vaccine's name lists its components. X is in no tables.
fn vaccine_named(name: Str, card_only: Bool) -> Vaccine {
  Vaccine { name, components: name.bytes.map(letter => "{Char(letter)}"), card_only }
}

fn random_pair(edit rng: Rng) -> (Text, Text) {
  var names = copy series_names
  rng.shuffle(edit names)
  (names[0], names[1])
}

fn random_program(edit rng: Rng, tightness: Tightness) -> Program {
  var series = Map<Text, Series>(), vaccines = List<Vaccine>(), names = copy series_names
  rng.shuffle(edit names)
  for name in names {
    var doses = List<Rule>()
    for at in 0..=rng.below(3) { doses.push(random_rule(edit rng, at, tightness)) }
    extra = if rng.below(2) == 0 { random_rule(edit rng, 3, tightness) } else { none }
    series[name] = Series { doses, extra }
  }

  for _ in 0..rng.below(5) {
    (one, other) = random_pair(edit rng)
    if vaccines.any(vaccine => vaccine.name == one + other) { continue }
    vaccines.push(vaccine_named(one + other, rng.below(2) == 0))
  }

  for name in names {
    is_offered = vaccines.any(vaccine => not vaccine.card_only and vaccine.components.has(name))
    vaccines.push(vaccine_named(name, is_offered and rng.below(2) == 0))
  }

  for _ in 0..rng.below(3) {
    (one, other) = random_pair(edit rng)
    series[one].min_days_after[other] = rng.below(20)
    series[other].min_days_after[one] = rng.below(20)
  }

  rng.shuffle(edit vaccines)
  villages = Map.of_pairs([(Text("V"), random_village(edit rng))])
  Program { max_age_days: 58, max_hold_days: rng.below(15), series, vaccines, villages }
}

// `described` has the birthdays that the age could mean.
data Child { age: Text, described: List<Int>, dated: List<Shot>, undated: List<Text> }

fn Child.birthdays(self) -> List<Int> {
  @described.filter(day => @dated.all(shot => day <= shot.day))
}

// Returns the child with just the doses of these series on the card.
fn Child.with_only(self, names: [Text]) -> Child {
  Child {
    ..self,
    dated: @dated.filter(shot => names.any(name => shot.vaccine.contains(name))),
    undated: @undated.filter(vaccine => names.any(name => vaccine.contains(name))),
  }
}

fn random_child(edit rng: Rng, program: Program) -> Child {
  days_old = rng.below(60)
  born = today - days_old
  var dated = List<Shot>(), undated = List<Text>()
  for _ in 0..rng.below(10) {
    vaccine = program.vaccines[rng.below(program.vaccines.size)].name
    shot = Shot { vaccine, day: born + rng.below(days_old + 1), is_on_card: true }
    match rng.below(200) {
      0 => dated.push(Shot { ..shot, vaccine: "X" })
      1 | 2 => dated.push(Shot { ..shot, day: born - 1 - rng.below(7) })
      3..=14 => undated.push(vaccine)
      15..=39 => dated.push(shot)
      else => if program.allows(dated + [shot], born) { dated.push(shot) }
    }
  }

  is_rough = rng.below(2) == 0
  described: List<Int> = if is_rough { birthdays_at(days_old / 7) } else { [born] }
  age = if is_rough { "{days_old / 7}W" } else { "{days_old}D" }
  Child { age, described, dated, undated }
}

fn Child.words(self) -> Text {
  "{@age} {card_words(@dated)} {@undated.map(name => "{name} ?").join(" ")}"
}

fn Child.vaccines(self) -> List<Text> { @dated.map(shot => shot.vaccine) + @undated }

fn are_joined(program: Program, child: Child, one: Text, other: Text) -> Bool {
  program.series[one].min_days_after.has(other)
    or program.vaccines.any(
      vaccine => (not vaccine.card_only or child.vaccines().has(vaccine.name))
        and vaccine.components.has(one)
        and vaccine.components.has(other)
    )
}

fn groups_of(program: Program, child: Child) -> List<List<Text>> {
  names = program.series.keys()
  var groups = List<List<Text>>()
  for name in names {
    var group: List<Text> = [name]
    for _ in names {
      group = names.filter(
        one => group.any(other => one == other or are_joined(program, child, one, other))
      )
    }

    groups.push_unique(group)
  }

  groups
}

fn Program.with_only(self, names: [Text]) -> Program {
  Program {
    ..self,
    series: @series.filter((name, _) => names.has(name)),
    vaccines: @vaccines.filter(vaccine => vaccine.components.all(name => names.has(name))),
  }
}

// Returns the reply if the tables had only this group. The card's first date is kept as a dose of
// Z, which no child needs, so that it still rules out the same birthdays.
fn reply_for_group(names: [Text], program: Program, child: Child) -> Text {
  var alone = program.with_only(names), own = child.with_only(names)
  any_day = Rule { min_age_days: 0, min_interval_days: 1, max_age_days: none }
  alone.series["Z"] = Series { doses: [], extra: any_day }
  alone.vaccines.push(vaccine_named("Z", true))
  if child.dated.map(shot => shot.day).min() is some(day) {
    own.dated.push(Shot { vaccine: "Z", day })
  }

  reply_to(alone, own.words())
}

const referral: Str = "REFER 1 see a clinician: "

// Returns how each reason that puts every series in doubt begins.
fn doubts_of_all(program: Program, child: Child) -> List<Text> {
  var reasons = List<Text>()
  if child.vaccines().has("X") { reasons.push("X isn't in the tables") }
  if child.birthdays().any(born => today - born > program.max_age_days) {
    reasons.push("the child ")
  }

  if child.birthdays().is_empty() {
    first = child.dated.min_by(shot => shot.day) else panic("only a dose rules out a birthday")
    reasons.push("{first.vaccine} on {date_of(first.day)} was before the minimum age")
    if child.age is "59D" | "8W" { reasons.push("the child ") }
  }

  reasons
}

// Makes up what really happened in the referred series: any missing dates, any doses that turn out
// not to count, and any offered vaccines that the clinician gives, on any days.
fn random_truth(edit rng: Rng, program: Program, child: Child, referred: [Text]) -> List<Shot> {
  in_doubt = program.vaccines.filter(vaccine => vaccine.components.any(name => referred.has(name)))
  var shots = child.dated.filter(
    shot => not in_doubt.any(vaccine => vaccine.name == shot.vaccine) or rng.below(2) == 0
  )
  for vaccine in child.undated { shots.push(Shot { vaccine, day: today - rng.below(30) }) }
  for vaccine in in_doubt.filter(vaccine => not vaccine.card_only) {
    for _ in 0..rng.below(3) {
      shots.push(Shot { vaccine: vaccine.name, day: today + rng.below(60) })
    }
  }

  shots
}

// Whatever the truth is, each proposed dose is needed, and its series breaks no rule.
fn check_no_guess(program: Program, birthdays: [Int], plan: Plan, truth: [Shot]) {
  for proposed in [plan.due, plan.shots, plan.followed()] {
    series = program.series.filter((name, _) => proposed.any(shot => shot.vaccine.contains(name)))
    for born in birthdays {
      expect Program { ..program, series }.allows(truth + proposed, born)
    }

    for at, shot in proposed {
      expect program.is_wanted(truth + proposed[..at], shot.vaccine)
    }
  }
}

fn check_random_case(seed: u64, tightness: Tightness, grace_days: Int = 0) -> Text {
  var rng = random.new(seed)
  program = Program { ..random_program(edit rng, tightness), grace_days }
  child = random_child(edit rng, program)
  check_case(edit rng, program, child)
}

// Returns the kind of reply that it checked.
fn check_case(edit rng: Rng, program: Program, child: Child) -> Text {
  without_key = reply_to(program, child.words())
  reply = reply_to(Program { ..program, partial_plans: true }, child.words())
  if not without_key.starts_with(referral) {
    expect without_key.starts_with("PLAN ") and reply == without_key
    return "plan"
  }

  reasons = doubts_of_all(program, child)
  if not reasons.is_empty() {
    expect reply.lines().size == 1 and reasons.any(reason => reply.starts_with(referral + reason))
    if reasons.any(reason => without_key.starts_with(referral + reason)) {
      expect reply == without_key
    }

    return "all in doubt"
  }

  var referred = List<Text>(), lines = ""
  for group in groups_of(program, child) {
    alone = reply_for_group(group, program, child)
    reason = alone.strip_prefix(referral) else continue
    lines.add("REFER {group.join(" ")} see a clinician: {reason}")
    referred += group
  }

  rest = series_names.filter(name => not referred.has(name))
  calendar = reply_to(program.with_only(rest), child.with_only(rest).words())
  if referred.is_empty() or rest.is_empty() or calendar.starts_with(referral) {
    expect reply == without_key
    if referred.is_empty() { return "none to blame" }
    return if rest.is_empty() { "all set aside" } else { "rest referred" }
  }

  (heading, visits) = calendar.cut('\n')
  expect reply == "{heading.replace("PLAN", "PART")}\n{lines}{visits else ""}"

  plan = plan_in(calendar) else panic("it isn't a referral")
  for name in series_names.filter(name => program.lacks(child.dated + plan.shots, name)) {
    expect (referred + plan.too_old + plan.undated).has(name)
  }

  // Any of the referred doses' dates may be a slip, so they rule out no birthday.
  birthdays = child.with_only(rest).birthdays()
  for _ in 0..5 {
    check_no_guess(program, birthdays, plan, random_truth(edit rng, program, child, referred))
  }

  if lines.contains("no way") { return "part with no way" }
  if lines.contains("rough") { return "part with a rough age" }
  if lines.lines().size > 1 { "part with several doubts" } else { "part" }
}

test "a reply with partial plans agrees with the rules" (seed: u64, tightness: Tightness) {
  _ = check_random_case(seed, tightness)
}

test "a reply with partial plans and grace agrees with the rules" (
  seed: u64,
  tightness: Tightness,
  days: GraceDays,
) {
  _ = check_random_case(seed, tightness, days)
}

test "the random cases reach each kind of reply with partial plans" {
  set_time_limit(120s)
  has_grace = each(false, true)
  var reached = Map<Text, Int>()
  for seed in 0..3000 {
    tightness: Tightness = if seed % 2 == 0 { :loose } else { :tight }
    grace_days = if has_grace { 1 + seed % 7 } else { 0 }
    reached.increment(check_random_case(u64(seed), tightness, grace_days))
  }

  // The rarest kind needs a referred date to settle what the age alone can't.
  expect reached.size == 8
  expect reached.all((kind, count) => count >= 30 or kind == "rest referred")
}

test "groups that are referred together, though none is by itself, refer the whole child" {
  var rng = random.new(0)
  program = kept_program("referred_together")
  dated = [on_card("A", 41), on_card("E", 41)]
  child = Child { age: "6W", described: birthdays_at(6), dated, undated: [] }
  expect check_case(edit rng, program, child) == "rest referred"

  // Only A and B were set aside.
  others = series_names.filter(name => name is not "A" | "B")
  expect check_case(edit rng, program.with_only(others), child.with_only(others)) == "none to blame"
}
