// The limits on a request's work. A step is a look at one series, vaccine, dose or spacing rule.
//
// Each of these has a Budget of its own, so that a hard one can't make another give up:
// - each of the Stages of deciding whether a child gets a calendar
// - in wait.stet, trying all the sets of waits, and then each last check of one
// - in clash.stet, checking the usual DUE, choosing another, adding further vaccines to one that
//   clashes, and checking the choice that results
//
// A request may decide many times over, so two more limits count all the steps of those Stages:
// - `are_too_many`, for the groups of a PART
// - `for_birthdays`, for the birthdays of a rough age that's referred

const max_steps = 20_000_000

// Counts steps against a limit.
pub type Meter { pub readonly steps: Size = 0, limit: Size = max_steps }

pub data OutOfSteps {}

pub fn as_steps(count: i128) -> Size {
  Size.of(count) else panic("no request lasts long enough to take 2^56 steps")
}

// Pays for work that goes on even if the steps have run out.
pub fn Meter.charge(edit self, steps: i128) { @steps = as_steps(as_steps(steps) + @steps) }

pub fn Meter.spend(edit self, steps: i128) {
  @charge(steps)
  if @is_spent() { fail OutOfSteps {} }
}

pub fn Meter.is_spent(self) -> Bool { @steps > @limit }

// Once it's spent no search can go on, but doses can still be tried as soon as they're allowed.
pub fn Meter.is_spent_twice(self) -> Bool { @steps > 2 * @limit }

// The work that some searches may do between them.
pub data Budget {
  search: Meter,

  // The check for late doses can only shorten a search, so its steps count toward no other limit.
  late_doses: Meter,
}

pub fn Budget.new() -> Budget { Budget { search: Meter {}, late_doses: Meter {} } }

// The budgets for deciding once whether a child gets a calendar.
pub data Stages {
  soonest: Budget = Budget(),       // finding the soonest way
  holds: Budget = Budget(),         // finding holds that save visits
  due: Budget = Budget(),           // finding a way that starts today, if there's no clinic
  after_visits: Budget = Budget(),  // checking that the visits spoil nothing
  after_due: Budget = Budget(),     // checking that what's due spoils nothing
}

pub fn Stages.steps(self) -> Size {
  as_steps(
    [@soonest, @holds, @due, @after_visits, @after_due].sum(stage => i128(stage.search.steps))
  )
}

// One group may be as hard as it likes, and the others share one search's steps between them. So
// more groups can't multiply the time.
pub fn are_too_many(steps_by_group: [Size]) -> Bool {
  steps_by_group.sum(steps => i128(steps)) - (steps_by_group.max() else 0) > max_steps
}

// A PART's groups share the steps for trying birthdays evenly, so that none can use up another's.
pub fn for_birthdays(groups: Size) -> Meter { Meter { limit: max_steps / max(groups, 1) } }
