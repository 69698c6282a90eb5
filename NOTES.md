# Notes

SPEC.md is a short brief and names no country's law. Where it's silent, the program follows the
outline of the German procedure, with every period and list left to the secretary.

## Rules that must always hold
1. The reply period never starts before the required information is complete.
2. An objection blocks a measure only if it's timely, properly adopted and names a listed ground,
   and such an objection always blocks a request that's still undecided.
3. Silence becomes consent only once the council has had its whole reply period, and never over an
   objection that counted.
4. Consent covers exactly the person, post and grade that were submitted.
5. An urgent measure that the council has challenged continues without consent only if the employer
   goes to the tribunal in time, and only until the tribunal rules against it.
6. A measure that's in force without permission is always listed as one to undo, even with
   `--due-by`.
7. Nothing is left hanging: until a measure has consent, somebody is named to act next.
8. Until a measure gets consent, no withdrawal, new request or restart gives it back urgency that was
   challenged or ruled out.
9. An election never changes the effect of an event dated before it.
10. Before consent or a final refusal, every timely, properly adopted objection counts with all its
    listed grounds, however they're capitalised.
11. No request permits a measure, by consent or by urgency, on any day after its `until`.
12. Nothing that happens to an extension takes away or lengthens the earlier consent.
13. `--due-by` leaves out no measure that has a task due by its date.
14. `--due-by` never changes a measure's verdict, rows or deadlines.
15. Every stretch of days on which a measure had to be undone has a remark on its first day in the
    full report.
16. Swapping one judgment's two adjacent final rulings, on consent and on urgency, never changes the
    report. This doesn't reach a journal that's refused for passing the year 9999.

## Other rules
- People, posts, grades and ids are compared exactly, including their case.
- Each name, item or ground is one line of text, with no space at either end. It makes no difference
  whether an accent is typed as its own character, or which kind of space is used. Soft hyphens and
  other invisible hints about line breaks are dropped. Joiners are kept, since some scripts need them.
- A measure's kind is part of it, so consent to a transfer doesn't cover a hire.
- Measures are independent, even if they're about the same person or the same post.
- A measure has at most one open request, and an id is never used twice.
- A request's `until` is the last day that it covers. It never moves for a closed day, can't be
  before the request's date, and isn't part of the measure.
- From the day after its `until` a request is closed, decided or not, as if withdrawn after that
  day's last event. So silence that would become consent only the next day never does. The measure
  doesn't end by itself. The last days to reply and to defend urgency are shown in full, even past
  `until`.
- If a measure's open request has consent of any kind, an `until` and no pending application, a new
  request extends it, and closes it. The extension is an ordinary request, and can itself be
  extended.
- A consent that was extended or has run out is the measure's earlier consent, and replaces any
  before it. It keeps the measure allowed through its `until`. It's remembered while it lasts, and
  afterwards while the measure stays in force.
- While an earlier consent lasts, any new request must have a later `until`, or none.
- A request with several mistakes is refused for the first of these: a reused id, a term that ends
  before its date, an open request that it can't extend, and a term that extends nothing.
- An earlier consent doesn't stop urgency being claimed, challenged or barred, and lifts no bar.
  While one is remembered, the notice period counts as if the measure started the day after its
  `until`.
- Withdrawing a request gives up its consent and its urgency. A later step that names it has no
  effect, and is remarked on.
- An employer who has lost may ask again, by withdrawing and making a new request. A fresh claim of
  urgency can't rescue a measure that has been in force for longer than the notice period.
- Withdrawing a request that has no consent, after its urgency was challenged or ruled out, bars
  urgency for that measure. A final refusal rules urgency out, even if none was claimed, and so does
  a final ruling that it isn't urgent. An objection alone, or an unchallenged claim, bars nothing.
  Nor does a dispute that arrives after the request was withdrawn or its term ran out.
- A bar stays on the exact measure. It doesn't reach the same person at another post or grade, or
  under another spelling.
- Only consent of any kind to a later request for that measure lifts the bar. Until then, each claim
  that would otherwise count has no effect, and is remarked on. It leaves nothing to dispute, and
  doesn't change a ruling's time to undo the measure.
- Consent that comes later cures a measure that was started too soon, from then on. The report still
  says that it was started without permission.
- A consent is used up when its measure ends, even if that only undoes an early start, and so is an
  earlier consent. An open request that has no consent yet stays open. An unused consent expires
  only at its `until`.
- But an end that's dated exactly on the latest earlier consent's last day uses up only that
  consent. The open request stays open, with any consent that it has. A second end on that day finds
  no earlier consent, so it works like any other.
- The council may object or consent before the information is complete. Only silence needs the clock.
- The council can't take back its consent, but it can lift its objection by consenting.
- Every timely question about a required item stops the clock, however often it's asked, and even
  after an objection. An employer who is being stalled can apply to the tribunal at any time.
- But once the council has consented, or the tribunal has finally ruled on consent, no question
  changes the clock or what's missing, and no disclosure restarts a clock that has started. One that
  would have counted is remarked on as "already decided". One that's late, or not about a required
  item, keeps that remark. While items are missing, disclosures still supply them.
- A question needs no vote. A question or a disclosure after the reply period has no effect.
- One listed ground is enough for an objection. If it has an effect and also names an unlisted
  ground, it's remarked on as counting only in part.
- While a request stands objected to, a further objection that's timely and properly adopted adds its
  listed grounds. Each is shown once, in the order first named. The objection keeps its first date,
  and no deadline moves. One that adds nothing is remarked on.
- Urgency can be claimed once for each request, even before the information is complete. The council
  may dispute it at any time. A claim that nobody challenges lasts until there's consent, and after
  that neither a claim nor a dispute has any effect.
- An objection that counts challenges urgency just as a dispute does. Only the first challenge sets
  a deadline, and an application that's already pending meets it.
- Dropping the application ends a challenged measure at once, and applying again doesn't revive it.
- A ruling needs a pending application, except for a final `not_urgent` that follows a final ruling
  on consent for that request with the same date, even one that had no effect.
- The latest final ruling on consent stands. A ruling that upholds urgency changes nothing, so
  there's no event for it.
- The tribunal's final refusal outweighs consent by silence, but not the council's own consent.
- Only a ruling gives time to undo a measure, and only if the measure was in force and permitted
  until then. That time stops at the `until` of the request ruled on, and there's none while an
  earlier consent lasts. It's spent once the measure is permitted again. Anything else has to be
  undone at once.
- Lapses go by the ends of days alone. Permission that's lost and regained within a day leaves none,
  and permission that's gained and lost within a day starts no new stretch.
- An event that only repeats what already stands, such as a second application, may get no remark.
- The report lists measures that have an open request, are in force, or have an earlier consent that
  lasts. They go by person, and then by post, grade and kind. Names are in Unicode's order, so "Zoe"
  comes before "de Wit" and "Özil".
- An open request with `until` has a `term` row after `clock`. The `urgency` and `earlier` rows, and
  the task of defending urgency, are left out if the open request has consent.
- A measure's next tasks come in this order: undoing it or going ahead, defending its urgency,
  whatever its request is waiting for, the tribunal's ruling, and ending it. An employer who has to
  defend urgency isn't also told to apply or withdraw.
- A measure that's in force and permitted is to be ended by its open request's `until` if that
  request permits it, and otherwise by its earlier consent's. There's no such task if a request with
  no `until` permits it.
- With `--due-by`, the report lists the measures that must be undone, or that have a next task with
  a last day on or before its date, whoever has to act. That date never moves for a closed day. The
  command refuses one before the `--on` day, but the library takes any.
- The only others that it lists have consent by silence on their open request, and an objection or a
  question on that request that's remarked on as having no effect. Such a measure is left out just
  while it's in force from a start after the reply period. A timely question about an item that's
  already missing counts, so it isn't one of those.
- That report always counts the full report's measures that it doesn't show, with commas from 1,000
  on, as in the "Left out" line. It keeps just a shown measure's lapses, and the remarks on its
  start or end, or on any request for it, open or closed.
