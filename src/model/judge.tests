// Finds out whether a child's series can be finished, by trying every order of every visit.
import ./program { Child, Program, Rule, Series, Shot, days_toward, series_names, today }

// How far one series has got. One with no doses had its last long ago.
pub data Progress { count: Int, last: Int }

pub fn progress_of(shots: [Shot]) -> List<Progress> {
  series_names.map(name => {
    days = days_toward(shots, name)
    Progress { count: days.size, last: days.last() else 0 }
  })
}

// Returns where each of these series is in `series_names`.
pub fn positions(names: Str) -> List<Size> { names.bytes.map(letter => Size(letter - 'A')) }

pub data Judge {
  series: List<Series>,
  visits: List<List<Text>>,  // each set of offered vaccines in which no series comes twice
  clinic_days: List<Int>,
  birthdays: List<Int>,
}

pub fn Judge.new(program: Program, child: Child) -> Judge {
  var visits: List<List<Text>> = [[]]
  for vaccine in program.vaccines.filter(vaccine => not vaccine.card_only) {
    visits += visits
      .filter(visit => vaccine.components.all(name => not visit.join("").contains(name)))
      .map(visit => visit + [vaccine.name])
  }

  Judge {
    series: program.series.values(),
    visits: visits[1..],
    clinic_days: program.village().clinic_days(),
    birthdays: child.birthdays,
  }
}

pub fn Judge.knowing(self, born: Int) -> Judge { Judge { ..self, birthdays: [born] } }

pub fn Judge.as_of(self, day: Int) -> Judge {
  Judge { ..self, clinic_days: @clinic_days.filter(clinic => clinic >= day) }
}

// It's yesterday if the village has no clinic to come.
pub fn Judge.last_known_day(self) -> Int { @clinic_days.last() else today - 1 }

fn Judge.next_rule(self, at: Size, progress: Progress) -> Rule? {
  @series[at].doses.get(progress.count) else @series[at].extra
}

// Returns the first day from `start` on which these series' own rules let each have a dose. After
// the last clinic day, any day will do.
fn Judge.first_day(self, given: [Size], progress: [Progress], start: Int) -> Int? {
  var first = start, last = Int.max_value()
  for at in given {
    rule = try @next_rule(at, progress[at])
    first = max(first, progress[at].last + rule.min_interval_days)
    for born in @birthdays {
      first = max(first, born + rule.min_age_days)
      if rule.max_age_days is some(max_age) { last = min(last, born + max_age) }
    }
  }

  day = @clinic_days.get(@clinic_days.partition_point(day => day < first)) else first
  if day <= last { day } else { none }
}

// Returns how many doses each series would end with, if nothing but its own rules held it back.
pub fn Judge.goal(self, shots: [Shot]) -> List<Int> {
  var progress = progress_of(shots)
  for at, series in @series {
    while progress[at].count < series.doses.size
        and @first_day([at], progress, today) is some(day) {
      progress[at] = Progress { count: progress[at].count + 1, last: day }
    }
  }

  progress.map(each => each.count)
}

// Returns how many of its needed doses each series has.
pub fn Judge.counts(self, shots: [Shot]) -> List<Int> {
  progress = progress_of(shots)
  List.filled_by(progress.size, at => min(progress[at].count, @series[at].doses.size))
}

pub fn Judge.can_reach(self, goal: [Int], shots: [Shot], start: Int) -> Bool {
  var tried = Map<List<Int>, List<List<Int>>>()
  @openings(shots, start).any(((first, progress)) => @explore(goal, progress, first, edit tried))
}

// Returns the first free day, and the progress, from which a search can begin. If some of the shots
// are on `start` itself, a visit can also join them there, since spacing doesn't part one day's
// doses.
fn Judge.openings(self, shots: [Shot], start: Int) -> List<(Int, List<Progress>)> {
  progress = progress_of(shots)
  var openings: List<(Int, List<Progress>)> = [(start, progress)]
  if not shots.any(shot => shot.day == start) { return openings }

  earlier = progress_of(shots.filter(shot => shot.day < start))
  for visit in @visits {
    (day, after) = @after_visit(visit, progress, start, spaced_from: earlier) else continue
    if day == start { openings.push((start + 1, after)) }
  }

  openings
}

fn Judge.explore(
  self,
  goal: [Int],
  progress: [Progress],
  start: Int,
  edit tried: Map<List<Int>, List<List<Int>>>,
) -> Bool {
  if every at in 0..goal.size { progress[at].count >= goal[at] } { return true }

  // Having had the same doses on later days is never a help.
  days = progress.map(each => each.last) + [start]
  edit earlier = tried.get_or_insert(progress.map(each => each.count), [])
  if earlier.any(other => every at in 0..days.size { other[at] <= days[at] }) { return false }
  earlier.push(days)

  for visit in @visits {
    (day, after) = @after_visit(visit, progress, start, spaced_from: progress) else continue
    if @explore(goal, after, day + 1, edit tried) { return true }
  }

  false
}

// Makes the visit on its first day from `start` on, if it has one and each vaccine is needed.
fn Judge.after_visit(
  self,
  visit: [Text],
  progress: [Progress],
  start: Int,
  spaced_from: [Progress],
) -> (Int, List<Progress>)? {
  if not visit.all(
    vaccine => positions(vaccine).any(at => progress[at].count < @series[at].doses.size)
  ) {
    return none
  }

  given = positions(visit.join(""))
  var first = start
  for at in given {
    for other, min_days in @series[at].min_days_after {
      first = max(first, spaced_from[positions(other)[0]].last + min_days)
    }
  }

  day = try @first_day(given, progress, first)
  var after = copy progress
  for at in given {
    after[at] = Progress { count: after[at].count + 1, last: day }
  }

  (day, after)
}

// Whether the series lacks a dose that its own rules allow at no clinic to come.
pub fn Judge.is_too_old(self, at: Size, progress: [Progress]) -> Bool {
  progress[at].count < @series[at].doses.size and @first_day([at], progress, today) is none
}

pub fn Judge.is_in_doubt(self, at: Size, progress: [Progress]) -> Bool {
  @is_too_old(at, progress) and @birthdays.any(born => not @knowing(born).is_too_old(at, progress))
}

pub fn Judge.is_over(self, progress: [Progress]) -> Bool {
  every at in 0..progress.size {
    progress[at].count >= @series[at].doses.size or @is_too_old(at, progress)
  }
}

// Unlike `can_reach`, this skips no order of visits, since later days can end a series by its age.
pub fn Judge.can_come_to(self, shots: [Shot], start: Int, is_end: fn([Progress]) -> Bool) -> Bool {
  var seen = Set<(Int, List<Progress>)>()
  var left = @openings(shots, start)
  while left.pop() is some((first, progress)) {
    if is_end(progress) { return true }
    for visit in @visits {
      (day, after) = @after_visit(visit, progress, first, spaced_from: progress) else continue
      if seen.has((day, after)) { continue }
      seen.add((day, after))
      left.push((day + 1, after))
    }
  }

  false
}

// Whether each series can be taken to its end, or to its own maximum age.
pub fn Judge.can_finish(self, shots: [Shot], start: Int) -> Bool {
  @can_come_to(shots, start, progress => @is_over(progress))
}
