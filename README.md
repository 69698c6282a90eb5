# Waiting for Council Consent

A library, with a small command, that replays an employer's requests to hire, transfer or regrade
staff through a works council's questions and objections. For a given day it lists what's allowed,
what may continue provisionally, what's blocked, what must be undone, and who acts next.

    stet build
    tmp/main demo/policy.json demo/journal.jsonl --on 2027-03-18

That prints [demo/report.txt](demo/report.txt). The command exits with 1 for a mistake in either
file, with 2 for a wrong argument or a file that can't be read, and with 3 if output was lost.
[NOTES.md](NOTES.md) has the choices that were made where the spec is silent.

## What's due before a meeting
`--due-by DATE` shortens the report to the measures that have a next task with a last day on or
before DATE, whoever has to act. Overdue tasks count, and a task with no last day doesn't. But **a
measure that must be undone is always shown,** even if that's due at once or only after DATE.

Whatever DATE is, it also shows a measure whose open request has **consent by silence, if an
objection or a question on that request had no effect,** for any reason. That stops once the measure
is in force from a start after the reply period. It doesn't stop the silence from being consent, and
nothing warns of a reply that's left out because it's dated after the `--on` day.

    tmp/main demo/policy.json demo/journal.jsonl --on 2027-03-10 --due-by 2027-03-15

That prints:

```text
As of 2027-03-10
Left out: 3 events with a later date
Not shown: 3 measures with nothing due by 2027-03-15

ALLOWED (0)

ALLOWED PROVISIONALLY (1)
  hire Cem Aydin as Boiler operator, grade E7
    request   R3: the council objected on 2027-03-10 (not advertised)
    clock     started 2027-03-08, last day 2027-03-15
    urgency   challenged on 2027-03-10
    in force  since 2027-03-08
    next      employer: defend the urgent measure at the tribunal by 2027-03-15

BLOCKED (0)

MUST BE UNDONE (0)
```

A measure that's shown has all its rows, and only remarks about such a measure are kept. `--on`
still says which day is judged. DATE can't be before that day, and never moves for a closed day.

## The policy
The secretary writes one JSON file like [demo/policy.json](demo/policy.json).

| Field | What it says |
|-|-|
| `council` | The number of `seats`, and the `quorum` |
| `elections` | Optional: later councils, in any order, each like `{"from": "2027-05-01", "seats": 9, "quorum": 5}`. No two have the same `from` |
| `hire`, `transfer`, `regrade` | For each, the `required_information`, the `reply_days` and the valid `grounds` |
| `notice_days` | How long after a measure starts the employer may still claim that it's urgent |
| `filing_days` | How long the employer has to apply to the tribunal once an urgent measure is challenged |
| `undo_days` | How long the employer has to undo a measure after a final ruling against it |
| `calendar` | Optional: the weekdays that it's `closed_on`, and `holidays` |

Periods are in calendar days, and leave out the day of the event. One that would end on a closed
day runs on to the next open day.

When the council changes, add an election and leave `council` as it is. Each vote is judged, for both
quorum and seats, by the election with the latest `from` on or before its event's date, or by
`council` if there's none. The event's date decides, even if the meeting was earlier. An election
moves no deadline. The rest of the policy judges the whole journal, so changing it can change the
answer for an old request.

The journal's items and grounds match the policy's whatever their case, and the report shows the
policy's spelling. That uses Unicode's full case folding, so "VERSTOSS" matches "Verstoß", and one
list can't have both. Its rules aren't those of Turkish, so "İ" doesn't match "i", nor "I" "ı".
**Any other misspelling stays unlisted.** An objection on just "unlawfull" gets a remark and has no
effect, so silence can still become consent. Beside a listed ground, a misspelt one is left out, and
the objection is remarked on as counting only in part. People, posts, grades and ids keep their case.

## The journal
Each line is a JSON event, as in [demo/journal.jsonl](demo/journal.jsonl). It has a `type`, and the
`date` on which it reached the other side. Events are taken by date, and within a day in the order
written. Those after the `--on` day are left out and counted. The report remarks on an event that
came too late or didn't count, and says why.

| `type` | Other fields | What it means |
|-|-|-|
| `request` | `request`, `measure`, optionally `enclosed` and `until` | The employer asks for consent through that last day, or for good, and encloses these items |
| `disclosure` | `request`, `items` | It supplies items. More on a required item restarts a running clock |
| `question` | `request`, `item` | The council asks about an item. If that's required, the clock stops until it's disclosed again |
| `objection` | `request`, `vote`, `grounds` | The council objects. A further objection in time adds its grounds |
| `consent` | `request`, `vote` | It consents |
| `urgency` | `request`, `reason` | The employer says that the measure can't wait for consent |
| `dispute` | `request`, `vote` | The council denies that it's urgent |
| `application` | `request` | The employer asks the tribunal to replace consent, and to confirm any urgency |
| `application_dropped` | `request` | It drops that application |
| `ruling` | `request`, `outcome`, `final` | `consent_replaced`, `consent_refused` or `not_urgent`. Only a final ruling counts. One judgment's final rulings on consent and on urgency may come in either order, with the same date |
| `withdrawal` | `request` | The employer withdraws the request. If its urgency was challenged or ruled out and it has no consent, that bars urgency for the measure until it gets consent |
| `start`, `end` | `measure` | It actually puts a measure into effect, or ends it |

Once the council has consented, or the tribunal has finally ruled on consent, a question no longer
changes the clock, and a disclosure no longer restarts one that has started.

`request` is an id of your choice. A `measure` has a `kind`, a `person`, a `post` and a `grade`, and
changing any of them takes a new request. A `vote` says whether the meeting was properly `convened`,
how many were `present` and how many were `in_favour`. It's adopted if the meeting was convened, had
a quorum, and more than half of those present were in favour.

## Time without permission
If a measure must be undone at the end of a day, and that wasn't so at the end of the day before,
the report remarks on a lapse:

    2027-07-01 lapse (hire Ann Weber as Welder, grade E5): in force without permission from this day

The cause makes no difference, nor does any time to undo the measure. There's no lapse if a start of
that measure on that day is already remarked on. Lapses follow their day's other remarks, by person,
post, grade and kind. They stay whatever happens later, and `--due-by` keeps those of the measures
that it shows.

## Fixed terms and extensions
A request with `"until": "2027-06-30"` works as usual through that day, which never moves for a
closed day. From the next it's closed as if it had been withdrawn, which can bar urgency. The
measure doesn't end by itself, so record its `end`, or it's listed as one to undo.

To extend it, make a new request for the same measure, with a later `until` or none. The open
request has to have consent, an `until` and no pending application. The extension is an ordinary
request. Whatever becomes of it, the earlier consent keeps the measure allowed through its own last
day, unless the measure ends first. The report shows both:

    request   R2: waiting for the council
    clock     started 2027-06-14, last day 2027-06-21
    term      until 2027-09-30
    earlier   R1: consent until 2027-06-30
    in force  since 2027-04-01
    next      council: consent or object by 2027-06-21
    next      employer: end the measure by 2027-06-30

**Which consent an `end` uses up** depends on its date. An end exactly on the earlier consent's last
day uses up only that consent, and the open request stays open with any consent that it has. So you
may record the old term's end on its last day, and a start on the next. Any other end uses up both
the earlier consent and the open request's, and closes that request if it had consent.

After an earlier consent, `notice_days` count as if the measure started the day after its `until`.
A ruling's `undo_days` stop at the `until` of the request ruled on, and there are none while an
earlier consent lasts.

## The library
The entry point is `replay` in consent.stet. It reads no files and no clock. Add it to your project
with `stet add THIS_FOLDER council/consent`, and then write:

```stet
import time { Date }
import council/consent { Event, Measure, Policy }

pub fn may_start(policy: Policy, events: [Event], measure: Measure, today: Date) -> Bool {
  consent.replay(policy, events, today).finding(measure).verdict is :allowed | :provisional
}
```

A finding also has the request, with its clock, standing and `until`, any `earlier` consent, and the
next tasks. It has the earlier consent even once the request has its own, when the report leaves it
out. `findings()` lists them all, and `findings_due_by(date)` those that `--due-by` shows, for any
date, even a past one. The remarks on events are in `notes`. `lapses` has each lapse's `date` and
`measure`, in the report's order. `replay` fails with a `BadEvent` if the journal has a mistake.
`Event.parse` reads a line of the journal, and `Name.read` makes a name from text that somebody
typed.

## What's proved, and what's only tested
The proofs are about `replay` and its findings, for any policy, any day, and any journal that it
accepts. They start from the policy and events as they were read, and stop before the report.
They hold however items and grounds are capitalised, but telling which spellings match is only
tested. A measure always means one exact kind, person, post and grade, so no rule here carries over
to another grade or another spelling of a name.

**Proved of the whole journal** (the claims on `replay` in src/docket.stet, whose terms are in
src/history.stet, src/contest.stet and src/evidence.stet):
- Each event up to the day asked about is taken once, by date and then in the order written.
- A request's reply period starts on the day that its required information is complete, and no
  sooner. Until the council consents or the tribunal finally rules on consent, a timely question
  about a required item stops it, and more on such an item restarts it. After that, a period that
  has started never changes. It ends on the first open day that gives the council all of its days.
- Until the council consents or the tribunal finally rules on consent, a request is objected to
  exactly when an objection that names it was timely, properly adopted and on a listed ground. It
  then has just the listed grounds of all such objections, in the policy's spelling.
- A measure is allowed exactly when its open request has consent, or an earlier consent lasts.
- A request has consent if the council gave it. If not, the tribunal's latest final ruling on
  consent decides, for or against. With neither, it has consent once a whole reply period has passed
  with no objection that counted.
- No request permits a measure, by consent or by urgency, on any day after its `until`.
- A consent that was extended allows its measure through its own `until`, unless the measure ends
  first. Nothing that happens to the extension takes that away or lengthens it.
- The earlier consent is the latest that was extended or ran out. It's remembered while it lasts or
  the measure stays in force, and the measure's end uses it up.
- A measure is provisional only if urgency was claimed for its own open request, and there's no
  final ruling against that request.
- Once a measure's urgency has been challenged or ruled out, no later request makes it provisional
  until it has had consent since.
- A measure is in force exactly when it has started and not ended since. If it has no permission,
  it's among the findings as one to undo.

**Proved of each event that's taken, and of the days between** (`Docket.follows` and
`Docket.has_waited`, whose terms are in src/effects.stet, and the claims on `Request`):
- An event changes only the open request that it names, as of the event's own date. The exceptions
  are that an `end` uses up its measure's consent, and an extension closes the request it extends.
- An `end` on the earlier consent's last day leaves the open request as it was, and takes away no
  permission for any later day.
- Only a request with consent, an `until` and no pending application is ever extended.
- An objection, a consent or a ruling that decides a request carries its own event's date. A further
  objection only adds grounds.
- If a request takes an objection and gives no remark, every ground that it named is among those
  that stand.
- A vote is properly adopted exactly when the meeting was convened, had a quorum, and more than half
  of those present were in favour. The quorum is that of the latest election on or before the
  event's date, or of `council` if there's none. No later election changes that.
- No question, disclosure or objection takes consent back.
- A first claim of urgency is ignored exactly when its request already has consent, the notice
  period has passed, or urgency is barred for the measure.
- Urgency is barred just when a request with no consent is withdrawn or runs out, after its urgency
  was challenged or ruled out. It stays barred until a later request for that measure has consent.
- The first challenge to urgency starts the filing period. Without consent, the measure then
  continues only until that ends, or while a timely application is pending. A late application
  doesn't revive it.
- Only a ruling that takes permission away gives time to undo a measure. That's the policy's period,
  or up to the request's `until` if that's sooner, and nothing extends it.

**Proved of the next tasks:** every requested measure that has no consent has one. They show the
last day for a reply that's awaited, for defending urgency, and for undoing a measure after a
ruling. A measure that's in force and permitted has a task to end it by the `until` of the request
that permits it, or else of its earlier consent. One that hasn't started has no such task, and nor
has one that a request with no `until` permits, even if only by urgency. Nobody is told to go ahead
with a measure that isn't allowed.

**Proved of `findings_due_by`,** for any date: it has just the findings that have a task with a last
day on or before that date, or that must be undone, or that have consent by silence though an
objection or a question on the open request is remarked on as having no effect, unless the measure
is in force from a start after the reply period. That each such reply gets its remark is only
tested. The findings are unchanged, and in the full list's order. It never leaves out a measure
whose awaited reply is due by then, or one that's in force without permission.

**Of lapses, just this is proved:** between a measure's events, whether it must be undone can change
only on the days that the search for lapses looks ahead to. That the search then finds every lapse,
and no other, is only tested.

**Only tested:** that a journal is refused just when it has a mistake, such as more members than had
seats that day, and for which event; that no election changes anything else about an earlier event;
that the order of one judgment's two rulings never changes the report; that every stretch without
permission has a remark on its first day; the rest of who acts next, and in what order; the rest of
the remarks; the count of later events; the order of the findings, and that no measure is listed
twice; that each ground is shown once, in the order first named; reading the files, and the names in
them; and writing the report, including which remarks `--due-by` keeps, its count of the measures
not shown, and the dates that it refuses.

An independent model (src/model.tests) is compared with the library on generated policies and
histories, with every kind of measure, with elections, terms, extensions and mixed case, both in
order and shuffled. That covers verdicts, reply periods, missing items, objections and their
grounds, earlier consents, next tasks and their dates, remarks, lapses, the full and the shorter
list of findings, and every mistake except a date past the year 9999, which has a plain test. A
script replays 100,000 requests, which takes about a second and 290 MB, and then 100,000 terms with
an extension each, in a second and 380 MB. It shortens both reports too.

**Checked at run time:** names, vote counts, the policy's numbers, and that it repeats no item,
ground or election day, as they're read.
