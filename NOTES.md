# Notes

## Open questions about the spec
- **What should a referral say if the steps run out before each birthday has been tried?** We keep "no way was found", since no birthday is known to help. Trying them all could take minutes on tables where the search gives up.
- **Does a vaccine "put off" a combined one that it would rule out for good?** We say yes, so it waits if that saves a visit. The example's tables can't do that.

### Settled by the owner
- **Does `grace_days` also let a dose be proposed early?** No. The grace is only for doses on the card. So a baby who is 39 days old on a clinic day has no PENTA due, though one that's given anyway will count.
- **Should a likely slip put the age in doubt?** No. A slip in the birth date, or in the date of a planned series' dose, is taken as sent.
- **Should a reply say that a clash cost a dose its last chance?** No.
- **May a dose be held until the last day of its maximum age?** Yes, and the reply doesn't say so.
- **Should a request have a limit on its time?** It has none beyond the search's own.
- **What if the groups that aren't set aside would be referred together, though none is by itself?** They have no calendar to give, so we refer the whole child, as without `partial_plans`. The same goes if they have none for the birthdays that the age and their own doses allow.
- **Is a group's REASON the one that it gets by itself, or among the other groups?** We say by itself. With one group in doubt, the two differed in about 1 of 10,000 random cases, where a series couldn't be finished or judged. The whole child's referral then mostly names a series in a sound group, which the PART goes on to plan.
- **Is a TOO-OLD series spoiled if what's due brings its next dose back in time, but no visit has that dose?** We say no, so the vaccine stays due, and the child gets as many doses as the visits would give. But if a visit's other vaccine would then hold that dose up until it's too late, a worker who asked again there would get a referral. We count that as spoiled, by rule 8, and so as a clash. The example's tables can't do that.
- **What if the check for a clash runs out of steps?** We treat that as a clash, so rule 9 wins over rule 10. We've seen it only with 20 or more linked series and an age in years.
- **Should a rough age be referred if some of its birthdays have their last chance today?** We give a calendar, unless there's a clinic today. With the next clinic in 20 days, `0M` is TOO-OLD for POLIO-BIRTH and has no OPV0 due, though `3D` has. A referral would ask for the birth date, but `2W` and `2Y` with blank cards would then get no calendar either.
- **Should one series in doubt cost the whole calendar?** Each program decides, by `partial_plans`. Without it, as in the example, a blank card at `0Y` or `1Y` is referred, over POLIO-BIRTH or ROTA alone.
- **May visits go on past the tables' own `max_age_days`?** We say yes, since it's about the child's age today, and only a dose's `max_age_days` limits how late it's planned. But a worker who asks again at such a visit gets a referral.
- **Is a village with no clinic days a mistake in the tables?** Not if it has no `weeks`, since its dates may not be fixed yet. `weeks` with no `weekdays`, or with no week in it, is a mistake even if the village has `dates`.
- **May a dose be planned for today if today isn't a clinic day?** We say no. The reply says what is due today in any case, so far as that doesn't clash, but the calendar starts on the next clinic day. Otherwise a dose that had to wait for the clinic would make every later date too early.
- **How exact is "an age"?** "14 months" is a range of about thirty birthdays, and the rules are in exact days. So the phone may also send days or a birth date, and a rough age has to be safe for every birthday that it could mean.
- **Is a dose that was given too early repeated?** Programs differ, so it's referred, unless it's within the tables' `grace_days`.
- **How long may a dose wait, to save a visit?** The fewest visits of all would leave a baby unprotected for months. The program's tables set the limit.
- **Does a child who starts late need fewer doses,** as some programs say of Hib and PCV? The spec names no such rule. The tables can drop the rest of a series at a maximum age, but can't choose a shorter series by the age at its first dose.
- **Is a series TOO-OLD if another vaccine delays one of its doses, and so a later one is past its maximum age?** If some calendar avoids that, we give that calendar. If none does, the series is TOO-OLD when the soonest calendar leaves it past that age. No dose is put off just to turn a referral into TOO-OLD, but one may be put off so that another series gets its doses. If either of two series could be cut short, the search chooses, and the tables can't say which matters more.
- **May a dose be held if that brings another forward, but saves no visit?** We say no, since `max_hold_days` is for saving a visit. An earlier ticket asked that sound replies stay as they were, and about 1 in 5,000 for the example had such a hold. Those now get the soonest calendar.

## Rules that must always hold
1. No dose is proposed before the child is old enough for it, or too soon after another dose, counted in exact days. `grace_days` never applies to a proposed dose.
2. A combined dose counts toward each of its components, and has to be allowed for each of them.
3. A card that the tables don't cover gets a referral, and never a calendar. The one exception is for tables with `partial_plans`, where it may get a PART, which refers the groups in doubt and plans only the others.
4. Every visit is on one of the village's clinic days, and none is in the past.
5. No dose that the child still needs is left out without a word, and no injection is proposed that the child doesn't need. Each series that a calendar leaves unfinished is named under REFER, TOO-OLD or UNDATED.
6. Nothing about a child is stored or logged.
7. The server can't be used to flood someone else.
8. Giving what a reply proposes never leaves the child with a series that can't be finished, other than by that series' own maximum age.
9. A worker who follows a reply from top to bottom never gives a dose too early, too late, too soon after another, or needlessly, and spoils no series.
10. A vaccine that would otherwise be due is left out only because of a clash.
11. A PART guesses past no doubt. Each dose that it proposes stays safe and needed, for every birthday that the age and the planned series' doses allow, whatever the referred doses' true dates were, whether or not they count, and whichever offered vaccines the clinician gives for the referred series.
12. `partial_plans` changes the reply only for a child who would be referred without it.
13. No child is referred, and no group is set aside, just because a dose on the card was early, if it was at most `grace_days` short of its minimum age and of its minimum interval, for every possible birthday.
14. A dose on the card that's earlier than that is referred. Whatever the grace, so is one before birth, on the same day as another of its series, inside a `min_days_after` or after a maximum age.
15. `grace_days` changes the reply only for a card with a dose that is, or may be, early. Left out or 0, it changes none.
16. With any tables that the server accepts, every well-formed request gets a reply.

## Other rules that a user would notice
- A datagram whose first word isn't CARD gets no reply.
- A long gap never restarts a series.
- Whether a series is TOO-OLD, or can be finished, is judged with no grace for the doses to come, even if giving one early would bring it in time.
- A vaccine with no date or with `?`, an unknown vaccine, a dose before birth and a dose that's listed twice are each referred. A date after today is an error.
- A dated dose on the card rules out any birthday after it, so a dose at birth makes a rough age nearly exact. Every date counts toward deciding which groups are set aside, and why. Only the planned series' dates count toward a PART's calendar and its first line.
- If a rough age can't settle whether a past dose was valid, or whether the child will be past a maximum age at a dose's first possible clinic, the child is referred, and the reply asks for the birth date. So is a child for whom what's due, or the calendar, would spoil a series for only some of the birthdays.
- A referral for a series that can't be finished asks for the birth date instead, and names the same series, if some birthday would get a PLAN. For a PART's REFER line, that's a birthday which all the card's dates allow, and a calendar for that group alone.
- A rough age can get a calendar with a series TOO-OLD where the birth date gets a referral. An earlier dose can bring the next within its maximum age, where another series holds it up.
- On a month's last day, an age in months or years also covers the later days of the month of birth. So a child born on 31 January may be called 0 or 1 month old on 28 February.
- A dose isn't proposed, under DUE or at a visit, if it would leave some series with no way to be finished, when leaving it out or giving it later finishes them all.
- Whatever else can be given at the next clinic is planned for it, unless it waits for a combined vaccine. Later doses are held only if the calendar then has fewer visits than the soonest one that spoils no series, and each is at most `max_hold_days` later than in that one. A hold never puts off all the remaining visits until after the last clinic day.
- A vaccine waits only if giving it at the next clinic would rule out the combined one on the day that the calendar has that. Several may wait, if they save a visit only together, and a lesser vaccine that puts nothing off is given in place of one that waits. A wait costs no dose that the calendar without it has, and never causes or lifts a referral.
- A clash changes only DUE, where a less preferred vaccine may take the place of one that clashes. It never changes the visits, TOO-OLD or UNDATED, and never causes or lifts a referral.
- Among the vaccines that are allowed on a day and spoil nothing, the one that fills the most needs is chosen, then the one with the fewest components, and then the first in the tables. Under DUE, it also mustn't clash, though it may need another with it to avoid that.
- A series that only its own maximum age ends is listed as TOO-OLD and doesn't count as spoiled, so the rest of the calendar stands. It can be both DUE and TOO-OLD, if today is in time and the next clinic isn't.
- A series is UNDATED only if more clinic days, after the last known one, would let it go on to its end or to its maximum age.
- A series that can't be finished for any other reason refers the child.
- With `partial_plans`, what these rules refer is the group of series that it's in, and the rules for a calendar apply to the other groups as if the tables had no more.
- With `partial_plans`, if several things put every series in doubt, the reason given is the first unknown vaccine, or else the child's age, or else the earliest dose.
