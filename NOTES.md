# Notes

SPEC.md is a short brief and names no country's law. Where it's silent, the program follows the
outline of the German procedure, with every period and list left to the secretary.

## Rules that must always hold
1. The reply period never starts before the required information is complete.
2. An objection blocks a measure only if it's timely, properly adopted and names a listed ground.
   Before consent or a final refusal, every such objection blocks its request, and counts with all
   its listed grounds, however they're capitalised.
3. Silence becomes consent only once the council has had its whole reply period, and never over an
   objection that counted.
4. Consent covers exactly the person, post and grade that were submitted.
5. An urgent measure that the council has challenged continues without consent only if the employer
   goes to the tribunal in time, and only until the tribunal rules against it. Until a measure gets
   consent, no withdrawal, new request or restart gives it back urgency that was challenged or ruled
   out.
6. A measure that's in force without permission is always listed as one to undo, even with
   `--due-by`. Every stretch of such days has a remark on its first day in the full report.
7. Nothing is left hanging: until a measure has consent, somebody is named to act next.
8. An election never changes the effect of an event dated before it.
9. No request permits a measure, by consent or by urgency, on any day after its `until`.
10. Nothing that happens to an extension takes away or lengthens the earlier consent.
11. `--due-by` leaves out no measure that has a task due by its date, and never changes a measure's
    verdict, rows or deadlines.
12. Swapping one judgment's two adjacent final rulings, on consent and on urgency, never changes the
    report. This doesn't reach a journal that's refused for passing the year 9999.

## Other rules
These are the ones that neither SPEC.md nor README.md gives.

### Names and requests
- Each name, item or ground is one line of text, with no space at either end. It makes no difference
  whether an accent is typed as its own character, or which kind of space is used. Soft hyphens and
  other invisible hints about line breaks are dropped. Joiners are kept, as some scripts need them.
- Measures are independent, even if they're about the same person or the same post.
- A request with several mistakes is refused for the first of these: a reused id, an `until` before
  its own date, an open request that it can't extend, and a term that extends nothing.

### The council's reply
- The council may object or consent before the information is complete. Only silence needs a clock.
- The council can't take back its consent, but it can lift its objection by consenting.
- Every timely question about a required item stops the clock, however often it's asked, and even
  after an objection. An employer who is being stalled can apply to the tribunal at any time.
- After the council's consent or a final ruling on consent, disclosures still count while items are
  missing. Any other question or disclosure is remarked on as "already decided", unless it's late or
  isn't about a required item.
- A further objection keeps the first one's date, and moves no deadline. Each ground is shown once,
  in the order first named. An objection that adds no ground is remarked on as having no effect.

### Urgency
- Urgency can be claimed once for each request, even before the information is complete. The council
  may dispute it at any time. A claim that nobody challenges lasts until there's consent, and after
  that neither a claim nor a dispute has any effect.
- Only the first challenge sets a deadline, and an application that's already pending meets it. Once
  that's dropped, applying again doesn't revive the measure.
- A final refusal rules urgency out, even if none was claimed, and so does a final `not_urgent`. An
  objection alone, or an unchallenged claim, bars nothing.
- Under a bar, each claim that would otherwise count has no effect, and is remarked on. It leaves
  nothing to dispute, and doesn't change a ruling's time to undo the measure.
- An earlier consent doesn't stop urgency being claimed, challenged or barred, and lifts no bar.

### The tribunal
- A ruling needs a pending application, except for a final `not_urgent` that follows a final ruling
  on consent for that request with the same date, even one that had no effect.
- The latest final ruling on consent stands. A refusal outweighs consent by silence, but not the
  council's own consent. A ruling that upholds urgency changes nothing, so there's no event for it.
- Only a ruling gives time to undo a measure, and only if the measure was in force and permitted
  until then. That time is spent once the measure is permitted again. Anything else has to be undone
  at once.

### Terms, starts and ends
- `until` isn't part of the measure. An unused consent expires only at its `until`.
- Silence that would become consent only on the day after `until` never does. The last days to reply
  and to defend urgency are still shown in full.
- A consent that has run out becomes the earlier consent, just as one that's extended does, and
  replaces any before it. It's remembered while it lasts, and afterwards while the measure stays in
  force. While it lasts, any new request must have a later `until`, or none.
- Consent that comes later cures a measure that was started too soon, from then on. The report still
  says that it was started without permission.
- A second end on the earlier consent's last day finds no earlier consent, so it works like any
  other.

### The report
- It lists measures that have an open request, are in force, or have an earlier consent that lasts.
  They go by person, and then by post, grade and kind. Names are in Unicode's order, so "Zoe" comes
  before "de Wit" and "Özil".
- An open request with `until` has a `term` row after `clock`. The `urgency` and `earlier` rows, and
  the task of defending urgency, are left out if the open request has consent.
- A measure's next tasks come in this order: undoing it or going ahead, defending its urgency,
  whatever its request is waiting for, the tribunal's ruling, and ending it. An employer who has to
  defend urgency isn't also told to apply or withdraw.
- A measure that's in force and permitted is to be ended by its open request's `until` if that
  request permits it, and otherwise by its earlier consent's. There's no such task if a request with
  no `until` permits it.
- An event that only repeats what already stands, such as a second application, may get no remark.
- For `--due-by`, a timely question about an item that's already missing counts, so it isn't an
  unheard reply. A shown measure keeps the remarks on its start or end, and on any request for it,
  open or closed.
- The "Left out" and "Not shown" counts have commas from 1,000 on.
