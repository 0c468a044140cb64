// Tries random tables and cards against a plain reading of the rules. It sees only the tables'
// JSON, a request's text and the reply's, and shares no code with the server.
import json { Json }
import random { Rng }
import time { Date }
import ./protocol
import ./tables { GraceDays }

pub const today = 20_826  // 2027-01-08
const weekdays_from_today: List<Text> = ["fri", "sat", "sun", "mon", "tue", "wed", "thu"]
const series_names: List<Text> = ["A", "B", "C", "D"]

pub data Rule { min_age_days: Int, min_interval_days: Int, max_age_days: Int? }
pub data Series { doses: List<Rule>, extra: Rule?, min_days_after: Map<Text, Int> = Map() }
pub data Vaccine { name: Text, components: List<Text>, card_only: Bool }

pub data Village {
  dates: List<Date>,
  weekdays: List<Text> = [],
  weeks: List<Int>? = none,
  closed: List<Date> = [],
}

pub data Program is Json {
  time_zone: Text = "UTC",
  max_age_days: Int = 50_000,
  max_hold_days: Int,
  partial_plans: Bool = false,
  grace_days: Int = 0,
  series: Map<Text, Series>,
  vaccines: List<Vaccine>,
  villages: Map<Text, Village>,
}

// A vaccine's name lists its components, so AC counts toward A and C.
pub data Shot { vaccine: Text, day: Int, is_on_card: Bool = false }

pub fn date_of(day: Int) -> Date {
  Date.from_day_number(time.DayNumber.of(day) else panic("it's near today"))
}

// In tight tables, more doses have a maximum age, and more are held up by another series.
pub type Tightness = loose | tight

pub fn random_rule(edit rng: Rng, position: Int, tightness: Tightness) -> Rule {
  min_age_days = 8 * position + rng.below(25)
  max_age_days = match tightness {
    :loose if rng.below(8) == 0 => min_age_days + rng.below(60)
    :tight if position > 0 and rng.below(2) == 0 => min_age_days + 15 + rng.below(25)
    else => none
  }

  Rule { min_age_days, min_interval_days: 1 + rng.below(12), max_age_days }
}

fn random_program(edit rng: Rng, tightness: Tightness) -> Program {
  var series = Map<Text, Series>(), vaccines = List<Vaccine>()
  for name in series_names {
    var doses = List<Rule>()
    for position in 0..=rng.below(3) { doses.push(random_rule(edit rng, position, tightness)) }
    extra = if rng.below(2) == 0 { random_rule(edit rng, 3, tightness) } else { none }
    series[name] = Series { doses, extra }
  }

  for name in ["AB", "A", "B", "C", "D", "BC", "ABD"] {
    components = series_names.filter(each => name.contains(each))
    card_only = name is not "AB" | "C" | "D" and rng.below(3) == 0
    vaccines.push(Vaccine { name, components, card_only })
  }

  for (one, other) in [("C", "D"), ("D", "A")] {
    if tightness == :loose and rng.below(2) == 0 { continue }
    for (name, earlier) in [(one, other), (other, one)] {
      edit spaced = series.get(name) else panic("it was added above")
      spaced.min_days_after[earlier] = rng.below(if tightness == :tight { 30 } else { 15 })
    }
  }

  villages: Map<Text, Village> = Map.of_pairs([("V", random_village(edit rng))])
  Program { max_hold_days: rng.below(15), series, vaccines, villages }
}

pub fn random_village(edit rng: Rng) -> Village {
  last = if rng.below(5) == 0 { rng.below(40) } else { 250 }
  var village = Village { dates: random_dates(edit rng, 1 + rng.below(6), last) }
  if rng.below(2) == 0 {
    village.closed = random_dates(edit rng, 2 + rng.below(8), 100)
  }

  if rng.below(3) > 0 { return village }

  village.dates = random_dates(edit rng, 10 + rng.below(100), 60)
  village.weekdays = weekdays_from_today.filter(_ => rng.below(3) == 0)
  if rng.below(2) > 0 { return village }

  // The tables refuse weeks that would leave no regular clinic.
  weeks = [1, 2, 3, 4, 5].filter(_ => rng.below(2) == 0)
  if weeks.is_empty() { village.weekdays.clear() }
  if not village.weekdays.is_empty() { village.weeks = weeks }
  village
}

fn random_dates(edit rng: Rng, rarity: Int, last: Int) -> List<Date> {
  var dates =
    range_days(today - 3, today + last - 1).filter(_ => rng.below(rarity) == 0).map(date_of)
  rng.shuffle(edit dates)
  dates
}

fn days_toward(shots: [Shot], series: Str) -> List<Int> {
  shots.filter(shot => shot.vaccine.contains(series)).map(shot => shot.day).sorted()
}

fn Program.grace_for(self, shot: Shot) -> Int {
  if shot.is_on_card { @grace_days } else { 0 }
}

fn Program.is_of_age(self, rule: Rule, shot: Shot, born: Int) -> Bool {
  age = shot.day - born
  0 <= age <= (rule.max_age_days else age) and rule.min_age_days - age <= @grace_for(shot)
}

// Judges each series by itself, from its dates alone.
pub fn Program.allows(self, shots: [Shot], born: Int) -> Bool {
  for name, series in @series {
    given = shots.filter(shot => shot.vaccine.contains(name)).sorted_by(shot => shot.day)
    for at, shot in given {
      day = shot.day
      rule = if at < series.doses.size { series.doses[at] } else { series.extra else return false }
      if not @is_of_age(rule, shot, born) { return false }
      if at > 0 {
        gap = day - given[at - 1].day
        if gap == 0 or rule.min_interval_days - gap > @grace_for(shot) { return false }
      }

      for other, min_days in series.min_days_after {
        if days_toward(shots, other).any(earlier => 0 < day - earlier < min_days) { return false }
      }
    }
  }

  true
}

pub fn Program.lacks(self, shots: [Shot], name: Str) -> Bool {
  @series.get(name) is some(series) and days_toward(shots, name).size < series.doses.size
}

pub fn Program.is_wanted(self, shots: [Shot], name: Str) -> Bool {
  @vaccines.any(
    vaccine => vaccine.name == name
      and not vaccine.card_only
      and vaccine.components.any(series => @lacks(shots, series))
  )
}

fn Program.village(self) -> read Village {
  from self

  @villages.get("V") else panic("each program has it")
}

fn Village.has_clinic(self, day: Int) -> Bool {
  date = date_of(day)
  if @closed.has(date) { return false }
  if @dates.has(date) { return true }
  if not @weekdays.has(weekdays_from_today[(day - today).floor_mod(7)]) { return false }

  // Counts that weekday's turns in the month so far.
  @weeks?.has([0, 7, 14, 21, 28].count(back => date_of(day - back).month == date.month)) else true
}

fn Village.is_regular(self) -> Bool { not @weekdays.is_empty() }

// Regular days never run out, but any plan is over after 250 days and this many clinics.
const enough_clinics = 20

fn Village.clinic_days(self) -> List<Int> {
  var days = List<Int>(), day = today
  while day < today + 250 or @is_regular() and days.size < enough_clinics {
    if @has_clinic(day) { days.push(day) }
    day += 1
  }

  days
}

data Child { birthdays: List<Int>, age: Text, card: List<Shot> }

fn Program.suits(self, shots: [Shot], child: Child) -> Bool {
  child.birthdays.all(born => @allows(shots, born))
}

// How far one series has got. One with no doses had its last long ago.
data Progress { count: Int, last: Int }

fn progress_of(shots: [Shot]) -> List<Progress> {
  series_names.map(name => {
    days = days_toward(shots, name)
    Progress { count: days.size, last: days.last() else 0 }
  })
}

// Finds out whether a child's series can be finished, by trying every order of every visit.
data Judge {
  series: List<Series>,
  visits: List<List<Text>>,  // each set of offered vaccines in which no series comes twice
  clinic_days: List<Int>,
  birthdays: List<Int>,
}

fn Judge.new(program: Program, child: Child) -> Judge {
  var visits: List<List<Text>> = [[]]
  for vaccine in program.vaccines.filter(vaccine => not vaccine.card_only) {
    visits += visits
      .filter(visit => vaccine.components.all(name => not visit.join("").contains(name)))
      .map(visit => visit + [vaccine.name])
  }

  Judge {
    series: program.series.values(),
    visits: visits[1..],
    clinic_days: program.village().clinic_days(),
    birthdays: child.birthdays,
  }
}

fn Judge.knowing(self, born: Int) -> Judge { Judge { ..self, birthdays: [born] } }

fn Judge.as_of(self, day: Int) -> Judge {
  Judge { ..self, clinic_days: @clinic_days.filter(clinic => clinic >= day) }
}

// It's yesterday if the village has no clinic to come.
fn Judge.last_known_day(self) -> Int { @clinic_days.last() else today - 1 }

fn range_days(first: Int, last: Int) -> List<Int> {
  List.filled_by(last + 1 - first, n => first + n)
}

fn Judge.next_rule(self, at: Size, progress: Progress) -> Rule? {
  @series[at].doses.get(progress.count) else @series[at].extra
}

// Returns the first day from `start` on which these series' own rules let each have a dose. After
// the last clinic day, any day will do.
fn Judge.first_day(self, given: [Size], progress: [Progress], start: Int) -> Int? {
  var first = start, last = Int.max_value()
  for at in given {
    rule = try @next_rule(at, progress[at])
    first = max(first, progress[at].last + rule.min_interval_days)
    for born in @birthdays {
      first = max(first, born + rule.min_age_days)
      if rule.max_age_days is some(max_age) { last = min(last, born + max_age) }
    }
  }

  day = @clinic_days.get(@clinic_days.partition_point(day => day < first)) else first
  if day <= last { day } else { none }
}

// Returns how many doses each series would end with, if nothing but its own rules held it back.
fn Judge.goal(self, shots: [Shot]) -> List<Int> {
  var progress = progress_of(shots)
  for at, series in @series {
    while progress[at].count < series.doses.size
        and @first_day([at], progress, today) is some(day) {
      progress[at] = Progress { count: progress[at].count + 1, last: day }
    }
  }

  progress.map(each => each.count)
}

// Returns how many of its needed doses each series has.
fn Judge.counts(self, shots: [Shot]) -> List<Int> {
  progress = progress_of(shots)
  List.filled_by(progress.size, at => min(progress[at].count, @series[at].doses.size))
}

fn Judge.can_reach(self, goal: [Int], shots: [Shot], start: Int) -> Bool {
  var tried = Map<List<Int>, List<List<Int>>>()
  @explore(goal, progress_of(shots), start, edit tried)
}

fn Judge.explore(
  self,
  goal: [Int],
  progress: [Progress],
  start: Int,
  edit tried: Map<List<Int>, List<List<Int>>>,
) -> Bool {
  if every at in 0..goal.size { progress[at].count >= goal[at] } { return true }

  // Having had the same doses on later days is never a help.
  days = progress.map(each => each.last) + [start]
  edit earlier = tried.get_or_insert(progress.map(each => each.count), [])
  if earlier.any(other => every at in 0..days.size { other[at] <= days[at] }) { return false }
  earlier.push(days)

  for visit in @visits {
    (day, after) = @after_visit(visit, progress, start) else continue
    if @explore(goal, after, day + 1, edit tried) { return true }
  }

  false
}

// Makes the visit on its first day from `start` on, if it has one and each vaccine is needed.
fn Judge.after_visit(
  self,
  visit: [Text],
  progress: [Progress],
  start: Int,
) -> (Int, List<Progress>)? {
  if not visit.all(
    vaccine => positions(vaccine).any(at => progress[at].count < @series[at].doses.size)
  ) {
    return none
  }

  given = positions(visit.join(""))
  var first = start
  for at in given {
    for other, min_days in @series[at].min_days_after {
      first = max(first, progress[positions(other)[0]].last + min_days)
    }
  }

  day = try @first_day(given, progress, first)
  var after = copy progress
  for at in given {
    after[at] = Progress { count: after[at].count + 1, last: day }
  }

  (day, after)
}

// Whether the series lacks a dose that its own rules allow at no clinic to come.
fn Judge.is_too_old(self, at: Size, progress: [Progress]) -> Bool {
  progress[at].count < @series[at].doses.size and @first_day([at], progress, today) is none
}

fn Judge.is_in_doubt(self, at: Size, progress: [Progress]) -> Bool {
  @is_too_old(at, progress) and @birthdays.any(born => not @knowing(born).is_too_old(at, progress))
}

fn Judge.is_over(self, progress: [Progress]) -> Bool {
  every at in 0..progress.size {
    progress[at].count >= @series[at].doses.size or @is_too_old(at, progress)
  }
}

// Unlike `can_reach`, this skips no order of visits, since later days can end a series by its age.
fn Judge.can_come_to(self, shots: [Shot], start: Int, is_end: fn([Progress]) -> Bool) -> Bool {
  var seen = Set<(Int, List<Progress>)>()
  var left: List<(Int, List<Progress>)> = [(start, progress_of(shots))]
  while left.pop() is some((first, progress)) {
    if is_end(progress) { return true }
    for visit in @visits {
      (day, after) = @after_visit(visit, progress, first) else continue
      if seen.has((day, after)) { continue }
      seen.add((day, after))
      left.push((day + 1, after))
    }
  }

  false
}

// Whether each series can be taken to its end, or to its own maximum age.
fn Judge.can_finish(self, shots: [Shot], start: Int) -> Bool {
  @can_come_to(shots, start, progress => @is_over(progress))
}

// Returns where each of these series is in `series_names`.
fn positions(names: Str) -> List<Size> { names.bytes.map(letter => Size(letter - 'A')) }

// Returns each way to add to the shots on that day, whatever it would do to later doses.
fn Program.additions(
  self,
  judge: Judge,
  shots: [Shot],
  day: Int,
  child: Child,
) -> List<List<Shot>> {
  allowed = @vaccines
    .map(vaccine => vaccine.name)
    .filter(
      vaccine => @is_wanted(shots, vaccine) and @suits(shots + [Shot { vaccine, day }], child)
    )
  judge.visits
    .filter(visit => visit.all(vaccine => allowed.has(vaccine)))
    .map(visit => shots + visit.map(vaccine => Shot { vaccine, day }))
}

// Returns each visit that could be made on that day. Vaccines are preferred by the needs that they
// fill, then by the fewest components, and then in the tables' order.
fn Program.best_first(
  self,
  judge: Judge,
  shots: [Shot],
  day: Int,
  child: Child,
) -> List<List<Shot>> {
  ranked = @vaccines.sorted_by(
    vaccine => (-vaccine.components.count(name => @lacks(shots, name)), vaccine.components.size)
  )
  @additions(judge, shots, day, child)
    .map(
      more => ranked
        .map(vaccine => Shot { vaccine: vaccine.name, day })
        .filter(shot => more[shots.size..].has(shot))
    )
    .sorted_by(visit => ranked.map(vaccine => not visit.has(Shot { vaccine: vaccine.name, day })))
}

// The soonest calendar that spoils nothing. At each clinic it takes the best vaccines that it can.
fn Program.soonest_shots(self, judge: Judge, child: Child, goal: [Int]) -> List<Shot> {
  var shots = copy child.card
  for day in judge.clinic_days {
    choices = @best_first(judge, shots, day, child)
    shots += choices.first_where(visit => judge.can_reach(goal, shots + visit, day + 1))
      else continue
  }

  shots[child.card.size..]
}

// Most of the card follows the rules, or nearly every child would be referred.
fn random_child(edit rng: Rng, program: Program, tightness: Tightness) -> Child {
  days_old = rng.below(if tightness == :tight { 35 } else { 60 })
  born = today - days_old
  var card = List<Shot>()
  for _ in 0..rng.below(12) {
    shot = Shot {
      vaccine: program.vaccines[rng.below(7)].name,
      day: born + rng.below(days_old + 1),
      is_on_card: true,
    }

    if program.allows(card + [shot], born) or rng.below(25) == 0 { card.push(shot) }
  }

  if rng.below(3) > 0 { return Child { birthdays: [born], age: "{days_old}D", card } }
  week = List.filled_by(7, extra => today - days_old / 7 * 7 - extra)
  birthdays = week.filter(day => card.all(shot => day <= shot.day))
  Child { birthdays, age: "{days_old / 7}W", card }
}

pub data Plan {
  due: List<Shot>,
  shots: List<Shot>,
  visits: Int,
  too_old: List<Text>,
  undated: List<Text>,
}

fn reply_for(program: Program, child: Child, day: Int = today) -> Text {
  program.reply_to("{child.age} {card_words(child.card)}", day)
}

pub fn card_words(card: [Shot]) -> Text {
  card.map(shot => "{shot.vaccine} {date_of(shot.day)}").join(" ")
}

pub fn Program.reply_to(self, age_and_card: Str, day: Int = today) -> Text {
  loaded = tables.parse(json.encode(self)) catch e { panic("the tables are refused: {e}") }
  protocol.reply_to(loaded, date_of(day), "CARD 1 V {age_and_card}".pad_end(400))
    else panic("there's no reply")
}

pub fn plan_in(reply: Str) -> Plan? {
  if not reply.starts_with("PLAN ") { return none }
  var plan = Plan { due: [], shots: [], visits: 0, too_old: [], undated: [] }
  for line in reply.lines()[1..] {
    words = line.words().list()
    names: List<Text> = words[1..].filter(word => word != "nothing").map(word => "{word}")
    match words[0] {
      "DUE" => plan.due = names.map(vaccine => Shot { vaccine, day: today })
      "TOO-OLD" => plan.too_old = names
      "UNDATED" => plan.undated = names
      else => {
        day = (Date.parse(words[0]) else panic("a visit begins with its date")).day_number()
        plan.shots += names.map(vaccine => Shot { vaccine, day })
        plan.visits += 1
      }
    }
  }

  plan
}

// What a worker gives by following a reply: all that's due, and what isn't then crossed off.
pub fn Plan.followed(self) -> List<Shot> {
  @due + @shots.filter(shot => {
    is_first = @shots.all(other => other.vaccine != shot.vaccine or other.day >= shot.day)
    not (is_first and @due.any(given => given.vaccine == shot.vaccine))
  })
}

fn Program.can_give(self, child: Child, proposed: [Shot]) -> Bool {
  @suits(child.card + proposed, child)
    and every at, shot in proposed { @is_wanted(child.card + proposed[..at], shot.vaccine) }
}

fn check_is_safe_and_whole(program: Program, child: Child, plan: Plan) {
  for proposed in [plan.due, plan.shots, plan.followed()] {
    expect program.can_give(child, proposed)
  }

  expect plan.shots.all(shot => shot.day >= today and program.village().has_clinic(shot.day))
  expect plan.shots.map(shot => shot.day).is_sorted()
  if program.village().has_clinic(today) {
    expect plan.shots.filter(shot => shot.day == today) == plan.due
  }

  if program.village().is_regular() { expect plan.undated.is_empty() }

  shots = child.card + plan.shots
  for name, series in program.series {
    expect program.lacks(shots, name) == (plan.too_old + plan.undated).has(name)
    if plan.too_old.has(name) {
      expect series.doses[days_toward(shots, name).size].max_age_days is not none
    }
  }
}

// Whichever birthday is the real one, every series can be finished after what's due, and after the
// calendar. If each could get all that its own maximum age allows, it still can. Returns whether
// they could.
fn check_spoils_nothing(program: Program, judge: Judge, child: Child, plan: Plan) -> Bool {
  goal = judge.goal(child.card)
  is_in_reach = judge.can_reach(goal, child.card, today)
  for (given, start) in [(plan.due, today + 1), (plan.shots, judge.last_known_day() + 1)] {
    for born in child.birthdays {
      if judge.knowing(born).can_finish(child.card + given, start) { continue }

      // With no clinic to come, `start` is today. A dose can then go with one on the card that
      // it's kept apart from, which the judge doesn't try.
      more =
        program.additions(judge, child.card + given, start, Child { ..child, birthdays: [born] })
      expect start == today and more.any(shots => judge.knowing(born).can_finish(shots, start + 1))
    }

    if is_in_reach { expect judge.can_reach(goal, child.card + given, start) }
  }

  is_in_reach
}

// The same holds after following the reply, which costs the child none of the visits' doses.
fn check_following_spoils_nothing(
  program: Program,
  judge: Judge,
  child: Child,
  plan: Plan,
  is_in_reach: Bool,
) {
  shots = child.card + plan.followed()
  day = plan.followed().last()?.day else today
  for born in child.birthdays {
    // A dose that was brought forward can make room for another at the last visit itself.
    more = program.additions(judge, shots, day, Child { ..child, birthdays: [born] })
    expect ([shots] + more).any(given => judge.as_of(day).knowing(born).can_finish(given, day + 1))
  }

  goal = if is_in_reach { judge.goal(child.card) } else { judge.counts(child.card + plan.shots) }
  expect judge.can_reach(goal, shots, judge.last_known_day() + 1)
}

// A series is called too old just if it is, whichever birthday is the real one.
fn check_too_old(judge: Judge, child: Child, plan: Plan) {
  end = progress_of(child.card + plan.shots)
  for born in child.birthdays {
    exact = judge.knowing(born)
    for at, name in series_names { expect plan.too_old.has(name) == exact.is_too_old(at, end) }
  }
}

// A series isn't cut short if the soonest calendar with more of it costs the others nothing.
fn check_gives_all_it_can(program: Program, judge: Judge, child: Child, plan: Plan) {
  counts = judge.counts(child.card + plan.shots)
  for at, most in judge.goal(child.card) {
    for count in (counts[at] + 1)..=min(most, judge.series[at].doses.size) {
      var higher = copy counts
      higher[at] = count
      if not judge.can_reach(higher, child.card, today) { break }
      expect not judge.is_over(
        progress_of(child.card + program.soonest_shots(judge, child, higher))
      )
    }
  }
}

// Returns what has been given by the end of each day that has a dose.
fn stages(shots: [Shot]) -> List<List<Shot>> {
  shots.chunks_by(shot => shot.day).map(visit => shots.filter(shot => shot.day <= visit[0].day))
}

// A worker who gives what's due, or keeps some of the visits, or follows the reply for a while, and
// then asks again, gets a calendar.
fn check_can_be_followed(program: Program, judge: Judge, child: Child, plan: Plan) {
  var cards: List<List<Shot>> = [plan.due]
  for given in stages(plan.shots) + stages(plan.followed()) { cards.push_unique(given) }
  for given in cards {
    day = given.last()?.day else today
    _ = ask_again(program, judge.as_of(day), child, given, day)
  }
}

// Asks with each of the birthdays as the birth date, and returns the calendars.
fn ask_again(program: Program, judge: Judge, child: Child, given: [Shot], day: Int) -> List<Plan> {
  card = child.card + given
  child.birthdays.filter_map(born => {
    reply = reply_for(program, Child { ..child, age: "{date_of(born)}", card }, day)
    if plan_in(reply) is some(plan) { return plan }

    // Unlike a rough age, the birth date can bring a dose within its maximum age where another
    // series holds it up. That's for a clinician, and the first calendar still has to be a way.
    exact = judge.knowing(born)
    expect child.birthdays.size > 1 and reply.contains("no way was found")
    expect not exact.can_reach(exact.goal(card), card, day)
    expect exact.can_finish(card, day)
      or judge.can_come_to(card, day, progress => exact.is_over(progress))
    none
  })
}

// A better choice of what's due is passed over only if it would spoil a series, or clash with the
// visits. Returns whether any was passed over for a clash.
fn check_best_is_due(program: Program, judge: Judge, child: Child, plan: Plan) -> Bool {
  choices = program.best_first(judge, child.card, today, child)
  expect plan.due.is_empty() or choices.has(plan.due)

  var has_clash = false
  for due in choices {
    if due == plan.due { break }
    more = child.card + due
    if not judge.can_reach(judge.goal(more), more, today + 1) { continue }
    expect may_clash(program, judge, child, Plan { ..plan, due })
    has_clash = true

    // With a clinic today, DUE is just that visit, even if a vaccine waits.
    is_wait = due.any(shot => program.is_waiting(child, shot, plan.shots))
    if is_wait and program.village().has_clinic(today) { break }
  }

  has_clash
}

// It's false if, all through following the reply, each series can get all that its own rules allow.
fn may_clash(program: Program, judge: Judge, child: Child, plan: Plan) -> Bool {
  followed = plan.followed()
  if not program.can_give(child, followed) { return true }

  goal = judge.goal(child.card)
  if not plan.undated.is_empty()
      and not judge.can_reach(goal, child.card + followed, judge.last_known_day() + 1) {
    return true
  }

  stages(followed).any(given => {
    (shots, day) = (child.card + given, given[given.size - 1].day)
    ([judge.as_of(day)] + child.birthdays.map(born => judge.as_of(day).knowing(born))).any(
      later => not later.can_reach(later.goal(shots), shots, day + 1)
    )
  })
}

// No clinic day is passed over on which the child could have had something more, without
// spoiling a series. Returns whether any dose was left out for that reason.
fn check_is_soonest(program: Program, judge: Judge, child: Child, plan: Plan) -> Bool {
  var goal = judge.goal(child.card)
  for name in plan.too_old {
    goal[positions(name)[0]] = days_toward(child.card + plan.shots, name).size
  }

  var leaves_out = false
  for day in judge.clinic_days {
    so_far = child.card + plan.shots.filter(shot => shot.day <= day)
    for more in program.additions(judge, so_far, day, child) {
      expect not judge.can_reach(goal, more, day + 1)
      leaves_out = true
    }
  }

  leaves_out
}

fn is_part_of(vaccine: Str, combined: Str) -> Bool {
  vaccine.size < combined.size and vaccine.bytes.all(letter => combined.has(letter))
}

// Whether the next of the shots to have all of this one's components is a combined vaccine, which
// this one would put off.
fn Program.is_waiting(self, child: Child, shot: Shot, shots: [Shot]) -> Bool {
  next = shots.first_where(
    later => later.day > shot.day and shot.vaccine.bytes.all(letter => later.vaccine.has(letter))
  )
  next is some(combined)
    and is_part_of(shot.vaccine, combined.vaccine)
    and not @suits(child.card + [shot, combined], child)
}

// Returns the calendar in which the next clinic's vaccines that would put this one off wait for it.
// It's none if there are no such vaccines, or if it isn't then given.
fn Program.waiting_for(
  self,
  combined: Text,
  judge: Judge,
  child: Child,
  goal: [Int],
  soonest: [Shot],
) -> List<Shot>? {
  first = try judge.clinic_days.first()
  visit = soonest.filter(shot => shot.day == first)
  others = visit.filter(shot => not is_part_of(shot.vaccine, combined))
  if others == visit { return none }
  day = try judge.clinic_days.first_where(
    day => first < day <= first + @max_hold_days
      and @can_give(child, others + [Shot { vaccine: combined, day }])
  )

  awaited = Shot { vaccine: combined, day }
  if @suits(child.card + visit + [awaited], child) { return none }

  // All that doesn't put it off is still given.
  given = try (@best_first(judge, child.card, first, child) + [[]]).first_where(
    shots => @suits(child.card + shots + [awaited], child)
      and judge.can_reach(goal, child.card + shots, first + 1)
  )
  rest = @soonest_shots(judge.as_of(day), Child { ..child, card: child.card + given }, goal)
  only_waits = visit.all(shot => given.has(shot) or @is_waiting(child, shot, rest))
  if only_waits and rest.has(awaited) and judge.can_reach(goal, child.card + given, day) {
    given + rest
  } else {
    none
  }
}

// No vaccine at the next clinic costs the child a visit, by putting off a combined one that it
// could have waited for.
fn check_no_wait_is_missed(program: Program, judge: Judge, child: Child, plan: Plan) {
  goal = judge.goal(child.card)
  soonest = program.soonest_shots(judge, child, goal)
  for vaccine in program.vaccines {
    waited = program.waiting_for(vaccine.name, judge, child, goal, soonest) else continue

    // It mustn't lose a dose that the plan has, or leave a rough age in doubt.
    (counts, end) = (judge.counts(child.card + waited), progress_of(child.card + waited))
    is_as_good = every at, count in judge.counts(child.card + plan.shots) {
      counts[at] >= count and not judge.is_in_doubt(at, end)
    }

    if is_as_good and program.keeps_up(child, waited, soonest) {
      expect plan.visits <= waited.chunks_by(shot => shot.day).size
    }
  }
}

// Whether each needed dose in the soonest calendar is given, and none is held too long.
fn Program.keeps_up(self, child: Child, shots: [Shot], soonest: [Shot]) -> Bool {
  @series.all((name, series) => {
    days = days_toward(child.card + shots, name)
    every at, day in days_toward(child.card + soonest, name).first_items(series.doses.size) {
      at < days.size and days[at] <= day + @max_hold_days
    }
  })
}

// Returns the vaccines at the soonest calendar's next clinic that the plan leaves out.
fn Plan.waiting(self, judge: Judge, soonest: [Shot]) -> List<Shot> {
  soonest.filter(shot => shot.day == judge.clinic_days.first() and not @shots.has(shot))
}

// Nothing is held at the next clinic but to wait for a combined vaccine, no dose is held too long,
// and holding saves a visit.
fn check_holds(program: Program, judge: Judge, child: Child, plan: Plan, soonest: [Shot]) {
  first = judge.clinic_days.first()
  waiting = plan.waiting(judge, soonest)
  expect waiting.all(shot => program.is_waiting(child, shot, plan.shots))
  if waiting.is_empty() {
    expect plan.shots.filter(shot => shot.day == first) == soonest.filter(shot => shot.day == first)
  }

  expect plan.visits < soonest.chunks_by(shot => shot.day).size or plan.shots == soonest
  expect program.keeps_up(child, plan.shots, soonest)
}

// Keeps every visit, and asks again once there's a clinic on each day after the last known one.
fn check_goes_on(program: Program, judge: Judge, child: Child, plan: Plan) {
  day = judge.last_known_day() + 1
  dates = List.filled_by(150, later => date_of(day + later))
  reopened = Program { ..program, villages: Map.of_pairs([("V", Village { dates })]) }
  for later in ask_again(reopened, Judge { ..judge, clinic_days: [day] }, child, plan.shots, day) {
    expect later.undated.is_empty()
  }
}

// The first dose that isn't right for every birthday is named, and a rough age is blamed only if
// one of that dose's ages is right for some birthdays and wrong for others.
fn check_bad_card(program: Program, child: Child, reply: Str) {
  card = child.card.sorted_by(shot => shot.day)
  var at = 0
  while program.suits(card[..at + 1], child) { at += 1 }
  shot = card[at]
  expect reply.starts_with("REFER 1 see a clinician: {shot.vaccine} on {date_of(shot.day)} ")
  if not reply.contains("rough") {
    expect not child.birthdays.any(born => program.allows(card[..at + 1], born))
    return
  }

  expect program.series.any((name, series) => {
    rule = series.doses.get(days_toward(card[..at], name).size) else series.extra else return false
    of_age = child.birthdays.count(born => program.is_of_age(rule, shot, born))
    shot.vaccine.contains(name) and 0 < of_age < child.birthdays.size
  })
}

// Whether the series could come to a dose that's in time for some birthdays and too late for
// others.
fn is_in_doubt(program: Program, judge: Judge, child: Child, series: Str) -> Bool {
  at = positions(series)[0]

  // What's due may be given today, with or without a clinic.
  starts = [child.card] + program.additions(judge, child.card, today, child)
  could_be = starts.any(
    shots => judge.can_come_to(shots, today, progress => judge.is_in_doubt(at, progress))
  )
  if not could_be { return false }

  // With a clinic today, only the soonest calendar can raise that doubt.
  goal = judge.goal(child.card)
  if judge.clinic_days.first() == today and judge.can_reach(goal, child.card, today) {
    end = progress_of(child.card + program.soonest_shots(judge, child, goal))
    return judge.is_in_doubt(at, end) or end[at].count < goal[at]
  }

  true
}

fn check_random_case(seed: u64, tightness: Tightness) -> Text {
  var rng = random.new(seed)
  program = random_program(edit rng, tightness)
  check_case(program, random_child(edit rng, program, tightness))
}

fn would_a_birthday_get_a_plan(program: Program, child: Child) -> Bool {
  child.birthdays.any(
    born => reply_for(program, Child { ..child, age: "{date_of(born)}" }).starts_with("PLAN ")
  )
}

// Returns the kind of reply that it checked.
fn check_case(program: Program, child: Child) -> Text {
  reply = reply_for(program, child)

  // Whatever a referral is for, it asks for the birth date if that could lift it.
  if reply.starts_with("REFER ") and would_a_birthday_get_a_plan(program, child) {
    expect reply.ends_with("; send the birth date if it's known\n")
  }

  if not program.suits(child.card, child) {
    check_bad_card(program, child, reply)
    return if reply.contains("rough") { "card in doubt" } else { "bad card" }
  }

  judge = Judge(program, child)
  plan = plan_in(reply) else {
    expect reply.contains("no way was found")
      or child.birthdays.size > 1 and reply.contains("rough")
    expect not reply.contains(" on 20")

    // A series can't be stuck if it has a vaccine to itself, and nothing to keep apart from.
    has_singles = program.vaccines.all(vaccine => vaccine.name.size > 1 or not vaccine.card_only)
    has_spacing = program.series.any((_, series) => not series.min_days_after.is_empty())
    if has_singles and not has_spacing { expect not reply.contains("no way") }
    if reply.contains("no way") {
      expect not judge.can_reach(judge.goal(child.card), child.card, today)
    }

    if not reply.contains("rough") { return "no calendar" }
    if is_in_doubt(program, judge, child, reply.words().list()[5]) { return "series in doubt" }

    // Otherwise a rough age is blamed only if it has no calendar, and one of its birthdays has.
    expect not judge.can_reach(judge.goal(child.card), child.card, today)
    expect would_a_birthday_get_a_plan(program, child)
    return "birth date would help"
  }

  check_is_safe_and_whole(program, child, plan)
  is_in_reach = check_spoils_nothing(program, judge, child, plan)
  check_following_spoils_nothing(program, judge, child, plan, is_in_reach)
  check_too_old(judge, child, plan)
  if plan.undated.is_empty() { check_gives_all_it_can(program, judge, child, plan) }
  has_clash = check_best_is_due(program, judge, child, plan)
  check_can_be_followed(program, judge, child, plan)
  if not plan.undated.is_empty() { check_goes_on(program, judge, child, plan) }

  if is_in_reach or plan.undated.is_empty() {
    goal = if is_in_reach { judge.goal(child.card) } else { judge.counts(child.card + plan.shots) }
    check_holds(program, judge, child, plan, program.soonest_shots(judge, child, goal))
  }

  if is_in_reach { check_no_wait_is_missed(program, judge, child, plan) }

  unheld = reply_for(Program { ..program, max_hold_days: 0 }, child)
  soonest = plan_in(unheld) else {
    // Now and then, a hold finishes a series that a rough age leaves unclear in the soonest plan.
    expect unheld.contains("rough")
    return "rescued"
  }

  leaves_out = check_is_soonest(program, judge, child, soonest)
  check_holds(program, judge, child, plan, soonest.shots)
  if plan.visits >= soonest.visits { expect plan == soonest }
  if not is_in_reach { return "fewer doses" }
  if not plan.waiting(judge, soonest.shots).is_empty() { return "waited" }
  if has_clash { return "clash avoided" }
  if leaves_out { return "dose left out" }
  if plan.visits < soonest.visits { "fewer visits" } else { "soonest" }
}

test "a reply agrees with the rules" (seed: u64, tightness: Tightness) {
  _ = check_random_case(seed, tightness)
}

fn check_reaches(kinds: [Str], cases: u64, tightness: Tightness) {
  var reached = Map<Text, Int>()
  for seed in 0..cases { reached.increment(check_random_case(seed, tightness)) }
  for kind in kinds { expect (reached.get(kind) else 0) >= 30 }
}

test "the random cases reach each kind of reply" {
  set_time_limit(120s)
  check_reaches(
    [
      "bad card", "card in doubt", "no calendar", "clash avoided", "dose left out", "fewer visits",
      "soonest",
    ],
    1800,
    :loose,
  )
}

test "tight tables reach calendars in which a series can't have all that its age allows" {
  set_time_limit(300s)
  check_reaches(["fewer doses", "series in doubt"], 1200, :tight)
}

// A young child with a blank card is often old enough for a vaccine, and not yet for a combined
// one.
fn check_young_child(seed: u64) -> Text {
  var rng = random.new(seed)
  program = Program { ..random_program(edit rng, :loose), max_hold_days: 5 + rng.below(25) }
  days_old = rng.below(20)
  check_case(program, Child { birthdays: [today - days_old], age: "{days_old}D", card: [] })
}

test "young children reach calendars in which a vaccine waits for a combined one" {
  set_time_limit(120s)
  expect range_days(0, 599).count(seed => check_young_child(u64(seed)) == "waited") >= 30
}

test "a wait would cost the first of these a dose, and get the second referred" {
  expect check_young_child(4354) == "fewer visits"
  expect check_random_case(21_004, :tight) != "waited"
}

test "these calendars once led to a referral when they were followed" {
  expect check_random_case(each(11_034, 12_271), :tight) == "fewer doses"
}

test "these referrals once blamed a rough age for the wrong series" {
  expect check_random_case(each(11_452, 28_094, 31_314, 34_834), :tight) == "series in doubt"
}

test "these can be finished only on the rough age's later days" {
  _ = check_random_case(each(55_720, 71_813), :tight)
}

test "following this one would spoil a series halfway, for just some birthdays, if all were due" {
  _ = check_random_case(8693, :loose)
}

// Returns the kind of reply that it checked, unless no dose on the card needs any grace.
fn check_with_grace(seed: u64, tightness: Tightness, grace_days: Int) -> Text? {
  var rng = random.new(seed)
  strict = random_program(edit rng, tightness)
  program = Program { ..strict, grace_days }
  child = random_child(edit rng, program, tightness)
  if not strict.suits(child.card, child) { return check_case(program, child) }
  expect reply_for(program, child) == reply_for(strict, child)
  none
}

test "a reply with grace agrees with the rules" (seed: u64, tightness: Tightness, days: GraceDays) {
  _ = check_with_grace(seed, tightness, days)
}

test "cards with early doses reach each kind of reply" {
  set_time_limit(120s)
  var reached = Map<Text, Int>()
  for seed in 0..2000 {
    tightness: Tightness = if seed % 3 == 0 { :tight } else { :loose }
    reached.increment(check_with_grace(u64(seed), tightness, 1 + seed % 7) else continue)
  }

  for kind in ["bad card", "card in doubt", "no calendar", "fewer visits", "soonest"] {
    expect (reached.get(kind) else 0) >= 30
  }
}

test "this one can be finished only by a spaced dose on the same day as the card's last" {
  expect check_with_grace(18_345, :tight, 6) == "fewer doses"
}
