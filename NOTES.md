# Notes

## Open questions about the spec
There are none.

## Rules that must always hold
1. No dose is proposed before the child is old enough for it, or too soon after another dose, counted in exact days and with no grace.
2. A combined dose counts toward each of its components, and has to be allowed for each of them.
3. A card that the tables don't cover is referred, with no guess. With `partial_plans`, such a child, and no other, may get a PART, which refers the groups in doubt and plans only the rest. Each dose in it stays safe and needed, for every birthday that the age and the planned series' doses allow, whatever the referred doses' true dates were, whether or not they count, and whichever offered vaccines the clinician gives for the referred series.
4. `grace_days` excuses just one thing, and changes no other reply: a dose on the card that's at most that many days short of its minimum age and of its minimum interval, for every possible birthday. Such a dose never gets a child or a group referred. An earlier one always does, and so does one before birth, on the same day as another of its series, inside a `min_days_after` or after a maximum age.
5. Every visit is on one of the village's clinic days, and none is in the past.
6. No injection is proposed that the child doesn't need, and no needed dose is left out without a word. Each series that a calendar leaves unfinished is named under REFER, TOO-OLD or UNDATED.
7. A worker who gives what's due, keeps the visits, or follows the whole reply never gives a dose too early, too late or needlessly, and *spoils* no series. That is, each can still be taken to its end or to its own maximum age.
8. A vaccine that would otherwise be due is left out only because it clashes with the visits, or because the check for that ran out of steps.
9. With any tables that the server accepts, every well-formed request gets a reply.
10. Nothing about a child is stored or logged.
11. The server can't be used to flood someone else.

## Other rules that a user would notice
### Cards and ages
- A long gap never restarts a series.
- A vaccine with no date or with `?`, an unknown vaccine and a dose that's listed twice are each referred. A date after today is an error.
- On a month's last day, an age in months or years also covers the later days of the month of birth. So a child born on 31 January may be called 0 or 1 month old on 28 February.
- A rough age is referred, with a request for the birth date, if it can't settle whether a past dose was valid, or whether the child will be past a maximum age at a dose's first possible clinic. So it is if what's due, or the calendar, would spoil a series for only some of the birthdays.
- A rough age isn't referred just because some of its birthdays have their last chance today, unless there's a clinic today. With the example and the next clinic in 20 days, `0M` is TOO-OLD for POLIO-BIRTH and has no OPV0 due, though `3D` has.
- When "no way was found" gives way to a request for the birth date, the reply names the same series. For a PART's REFER line, the birthday that would help has to be one that all the card's dates allow, and to get a calendar for that group alone.
- A rough age can get a calendar with a series TOO-OLD where the birth date gets a referral. An earlier dose can bring the next within its maximum age, where another series holds it up.

### Choosing the doses
- Among the vaccines that are allowed on a day and spoil nothing, the one that fills the most needs is preferred, then the one with the fewest components, and then the first in the tables.
- A dose isn't held just to bring another forward. Nor is it a saving to put off all the remaining visits until after the last clinic day.
- A vaccine puts off a combined one if giving it at the next clinic would rule that one out on the day that the calendar has it, even if it would rule it out for good.
- Several vaccines may wait, if they save a visit only together, and a lesser vaccine that puts nothing off is given in place of one that waits. A wait never causes or lifts a referral.
- A clash changes only DUE, and never causes or lifts a referral. A less preferred vaccine may take the place of one that clashes, and a vaccine may be due only along with another that avoids the clash.
- A vaccine stays due if it brings a TOO-OLD series' next dose back in time, though no visit has that dose. But it clashes if a visit's other vaccine would then hold that dose up until it's too late.

### Unfinished series
- A series can be both DUE and TOO-OLD, if today is in time and the next clinic isn't.
- Whether a series is TOO-OLD, or can be finished, is judged with no grace for the doses to come, even if giving one early would bring it in time.
- If every calendar delays one of a series' doses, the series is TOO-OLD when the soonest calendar leaves a later dose past its maximum age. A dose may be put off so that another series gets its doses, but never just to turn a referral into TOO-OLD.
- A series that can't be finished, and is neither TOO-OLD nor UNDATED, is referred.

### Partial plans
- A group's REFER line has the reason that it would get by itself, which may differ from the one that it gets among the other groups.
- If several things put every series in doubt, the reason given is the first unknown vaccine, or else the child's age, or else the earliest dose.
