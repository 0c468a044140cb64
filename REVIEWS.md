# Reviews

## 9 January 2027, at 8974c78
There are two bugs. Each costs a child a calendar, and neither proposes an unsafe dose. All requests here were sent on Saturday 2027-01-09, padded with spaces.

**What was tried,** all on the built server:
- 105,000 random cards, mostly on tables like real programs' (HEXA, PENTA, MMRV and so on), and 180,000 on small tight tables, with and without grace. A separate model looked for unsafe doses, needless referrals, series cut short, doses missing from DUE or the next clinic, and referrals on asking again. The tight tables were also tried with partial plans.
- Blank cards near a maximum age on some thousands of tables like real programs', and rough ages against each of their birthdays.
- The edges of ages, dates, sizes and padding, 20,000 garbled requests, broken and cut-off tables, time zones on both sides of midnight, 40 callers at once, and a stop while busy.

### Bug 1: a blank card is referred on ordinary tables, though a full calendar exists
**Input:** `CARD 1 KALO 1400D`, with these seven series:

    {
      "time_zone": "UTC", "max_age_days": 2555, "max_hold_days": 0,
      "series": {
        "DTP": {"doses": [
          {"min_age_days": 42}, {"min_age_days": 70, "min_interval_days": 28},
          {"min_age_days": 98, "min_interval_days": 28}, {"min_age_days": 365, "min_interval_days": 180},
          {"min_age_days": 1460, "min_interval_days": 180}]},
        "HEPB": {"doses": [
          {"min_age_days": 42}, {"min_age_days": 70, "min_interval_days": 28},
          {"min_age_days": 98, "min_interval_days": 28}],
          "extra": {"min_age_days": 0, "min_interval_days": 28}},
        "HIB": {"doses": [
          {"min_age_days": 42, "max_age_days": 1825},
          {"min_age_days": 70, "min_interval_days": 28, "max_age_days": 1825},
          {"min_age_days": 98, "min_interval_days": 28, "max_age_days": 1825},
          {"min_age_days": 365, "min_interval_days": 56, "max_age_days": 1825}],
          "extra": {"min_age_days": 0, "min_interval_days": 28, "max_age_days": 1825}},
        "IPV": {"doses": [{"min_age_days": 98}]},
        "PCV": {"doses": [
          {"min_age_days": 42}, {"min_age_days": 70, "min_interval_days": 28},
          {"min_age_days": 98, "min_interval_days": 28}, {"min_age_days": 365, "min_interval_days": 56}],
          "min_days_after": {"MEN": 28}},
        "MEN": {"doses": [
          {"min_age_days": 60}, {"min_age_days": 120, "min_interval_days": 56},
          {"min_age_days": 365, "min_interval_days": 56}],
          "extra": {"min_age_days": 98, "min_interval_days": 28}, "min_days_after": {"PCV": 28}},
        "HEPA": {"doses": [{"min_age_days": 365}, {"min_age_days": 540, "min_interval_days": 180}],
          "extra": {"min_age_days": 0, "min_interval_days": 28}}
      },
      "vaccines": [
        {"name": "PENTA", "components": ["DTP", "HEPB", "HIB"]},
        {"name": "DTP-IPV", "components": ["DTP", "IPV"]},
        {"name": "HEPB", "components": ["HEPB"]}, {"name": "HIB", "components": ["HIB"]},
        {"name": "IPV", "components": ["IPV"]}, {"name": "PCV", "components": ["PCV"]},
        {"name": "MEN", "components": ["MEN"]}, {"name": "HIB-MEN", "components": ["HIB", "MEN"]},
        {"name": "TWINRIX", "components": ["HEPA", "HEPB"]}
      ],
      "villages": {"KALO": {"weekdays": ["fri"]}}
    }

**The right answer** is a PLAN. The server's own reply to `CARD 1 KALO 3Y` covers every age from 1,096 to 1,460 days, and finishes every series:

    DUE PENTA PCV MEN
    2027-01-15 PENTA PCV MEN
    2027-02-12 PENTA PCV
    2027-03-12 PENTA PCV MEN
    2027-04-09 TWINRIX
    2027-05-07 HIB-MEN PCV
    2027-09-10 PENTA
    2027-10-08 TWINRIX
    2028-03-10 DTP-IPV

README.md lets the search give up, but says that this takes "far harder tables", "such as dozens of series that are all linked". It also says that an exact age gets fewer referrals than a rough one.

**The program** replied `REFER 1 see a clinician: no way was found to finish DTP`, after 0.8 s. So it did for `1410D`, though `1380D` and `1425D` get a PLAN. Such tables are rare: it showed in 1 of 1,500 that were drawn to have HIB-MEN, spacing between MEN and PCV, and a maximum age for HIB.

### Bug 2: a referral that the birth date would lift doesn't ask for it
**Input:** the example tables, with `"max_age_days": 730` added to each of HIB's three doses, and `CARD 1 TOWN 22M`. That's 671 to 698 days.

**The right answer** is a referral that says `can't be judged from a rough age; send the birth date if it's known`. The third HIB's first possible clinic is on 2027-03-08, at 729 to 756 days, so it's in time for only some of the birthdays. NOTES.md says that the reply then asks for the birth date. Sending it does help: `CARD 1 TOWN 2025-03-09` and `CARD 1 TOWN 2025-03-08` get a PLAN with all three PENTA.

**The program** replied `REFER 1 see a clinician: no way was found to finish DTP`, so the worker has no reason to try the birth date.

It happens even if *every* birthday gets a calendar. Take a clinic each day, and one vaccine AB for two series of one dose each: A from 100 days, and B from 0 to 103 days. Each of `91D` to `97D` gets a PLAN, and `13W` gets `no way was found to finish A`.

### For the owner to decide
README.md or NOTES.md allows each of these, but each could hurt a child.

1. **Should a dose that's referred still narrow a rough age?** With the example and `partial_plans`, a 69-day-old is sent as `KALO 0Y PENTA 2026-01-20`, a slip for 2026-12-20. The PART refers that very dose as too early, but takes the child to be 354 to 364 days old because of it, and has MR and YF due today. With the right date they're in September. Without `partial_plans`, a slip in BCG's date narrows the age in the same way, in a PLAN.
2. **Should a dose that's far too late put the age in doubt?** With `partial_plans`, `KALO 2025-12-01 OPV0 2026-12-01` is most likely a 39-day-old whose year of birth was mistyped. The PART refers only POLIO-BIRTH, and has PENTA, MR, OPV, ROTA and YF due today. Only the age in the first line shows it.
3. **Should all that's allowed be given at the next clinic, even if it delays more than it brings?** With the example, `KALO 35D` gets HEPB on 2027-01-15, a day short of PENTA's minimum age. That puts the first PENTA on 2027-02-19 in place of 2027-01-22. The child has a fourth hepatitis B dose, one more injection, one more visit, and four more weeks with no DTP or HIB.
4. **Should a reply say that a clash cost a dose its last chance?** In the example, give POLIO-BIRTH a maximum age of 41 days, and keep it 28 days apart from POLIO. `KALO 40D` then has no OPV0 due and says `TOO-OLD POLIO-BIRTH`, though the child isn't too old today.
5. **Should a request have a limit on its time?** With bug 1's tables, closing the village for a year from 30 July 2027 makes that request take 4 s. Three years make it 12 s, and ten make it 43 s. With no closure, 40 such requests at once kept an ordinary one waiting for 7 s, on four cores. Anyone who can reach the port can do that, and phones that send again add to it.

## 9 January 2027, at b3155ab
This looked where the review above didn't, and found one more bug: a rare panic, which leaves a request unanswered. The code hasn't changed since that review, so its two bugs and five questions are still open. All requests here were sent on Saturday 2027-01-09, padded with spaces.

**What was tried,** on the built server except where it says:
- Villages whose clinic days run out: over 35 million requests, on small tight tables, tables like real programs' and the example, looking for a missing reply.
- 640,000 cards on tables like real programs', with eight kinds of village, and more on tight tables. Each was sent again with no holds, with the series and the vaccines in another order, and with partial plans. No hold caused a referral or changed TOO-OLD, and following a reply never cost a dose. On tight tables, the order of the vaccines can decide between TOO-OLD and a referral, as NOTES.md allows.
- Partial plans on tables like real programs', against each group's own reply: 250,000 cards with exact ages, many with a bad dose and each in two orders, and then blank cards with rough ages.
- 2.5 million requests on tables with extreme values, such as 0 and 50,000 days, series with no doses, and clinics in the year 9999.
- Tables with a key or a name given twice, nulls, fractions, other encodings and odd time zones, and with 50,000 villages or 500,000 dates. Requests with odd spaces, digits and dates, or two in one datagram.
- Monthly clinics with hard tables, a restart, a second server on the port, tables deleted while in use, callers that leave, and IPv6.
- Ages from 0 to 80 in each unit, on every day from 2027 to 2032, by `stet eval`. All are accepted.

### Bug 3: a panic, and no reply, for a blank card in a village with listed dates
**Input:** `CARD 1 ISLAND 2026-10-01`, or `CARD 1 ISLAND 100D`, with these tables:

    {
      "time_zone": "UTC", "max_age_days": 1825, "max_hold_days": 28,
      "series": {
        "A": {"doses": [{"min_age_days": 0}, {"min_age_days": 117, "min_interval_days": 28, "max_age_days": 222}],
          "min_days_after": {"B": 28, "C": 28}},
        "B": {"doses": [{"min_age_days": 110}, {"min_age_days": 138, "min_interval_days": 56}],
          "min_days_after": {"A": 28}},
        "C": {"doses": [{"min_age_days": 124}, {"min_age_days": 159, "min_interval_days": 84, "max_age_days": 208}],
          "min_days_after": {"A": 28}}
      },
      "vaccines": [
        {"name": "A", "components": ["A"]}, {"name": "B", "components": ["B"]}, {"name": "C", "components": ["C"]}
      ],
      "villages": {"ISLAND": {"dates": ["2027-01-12", "2027-01-26", "2027-02-02", "2027-03-16", "2027-04-06"]}}
    }

**The right answer** is a PLAN. The tables are accepted and cover this child. With `max_hold_days` as 14, the server gives this calendar, whose holds are within 28 days too:

    DUE nothing
    2027-02-02 A B C
    2027-03-16 A
    UNDATED B C

**The program** sent nothing, and logged `task stopped: Index at src/calendar.stet:298`. It went on serving others, and `99D` and `101D` get a PLAN. README.md tells the worker to send the request again, but that panics too, so the child gets neither a calendar nor a referral. `partial_plans` doesn't help.

It's rare. These tables were made by hand and then shrunk. At random, it showed once in 10 million requests on three or four series that are kept 28 days apart, and never with the example's series or with tables like real programs'.

### For the owner to decide
6. **Should a dose be held until its last chance?** With the example, `KALO 2025-01-29 ROTA 2026-12-25 PENTA 2027-01-01` could have its second ROTA on 2027-01-22. To save a visit, it's held until 2027-01-29, when the child is 730 days old, which is ROTA's maximum age. The rules allow that, but a child who misses that one visit loses the dose, and the reply doesn't say so.
