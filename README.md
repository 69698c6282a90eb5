# Waiting for Council Consent

An employer has to ask its works council before it hires, transfers or regrades someone. This
program helps the council's secretary to keep track of those requests. It works out when each reply
period really started, whether silence has become consent, and whether an urgent measure may
continue. For any day, it lists what's allowed, what's blocked, what must be undone, and who acts
next. It's a library with a small command.

## A first report
The secretary keeps two files. The **policy** has the workplace's rules. The one in
[demo/policy.json](demo/policy.json) gives the council seven days to reply, and for a hire it
requires the applications, the pay and the effect on staff.

The **journal** has a line for each thing that has happened. In
[demo/first.jsonl](demo/first.jsonl), the employer asks to hire Ann and to regrade Bo. It supplies
Ann's pay two days later, and the council then objects to her hire.

```jsonl
{"date": "2027-03-01", "type": "request", "request": "R1", "measure": {"kind": "hire", "person": "Ann Weber", "post": "Welder", "grade": "E5"}, "enclosed": ["applications", "effect on staff"]}
{"date": "2027-03-01", "type": "request", "request": "R2", "measure": {"kind": "regrade", "person": "Bo Lind", "post": "Buyer", "grade": "E9"}, "enclosed": ["job description"]}
{"date": "2027-03-03", "type": "disclosure", "request": "R1", "items": ["pay"]}
{"date": "2027-03-09", "type": "objection", "request": "R1", "vote": {"convened": true, "present": 5, "in_favour": 4}, "grounds": ["not advertised"]}
```

Build the command, and ask it how things stand at the end of 10 March:

    stet build
    tmp/main demo/policy.json demo/first.jsonl --on 2027-03-10

```text
As of 2027-03-10

ALLOWED (1)
  regrade Bo Lind as Buyer, grade E9
    request   R2: consent by silence after 2027-03-08
    clock     started 2027-03-01, last day 2027-03-08
    next      employer: go ahead with the measure

ALLOWED PROVISIONALLY (0)

BLOCKED (1)
  hire Ann Weber as Welder, grade E5
    request   R1: the council objected on 2027-03-09 (not advertised)
    clock     started 2027-03-03, last day 2027-03-10
    next      employer: apply to the tribunal or withdraw the request

MUST BE UNDONE (0)
```

The council said nothing about Bo for seven days, so his regrade has consent. Ann's reply period
only started when her pay was supplied, so the objection came in time.

[demo/journal.jsonl](demo/journal.jsonl) is a longer example, and
[demo/report.txt](demo/report.txt) is its report for 2027-03-18. The command exits with 1 for a
mistake in either file, with 2 for a wrong argument or a file that can't be read, and with 3 if
output was lost. Before you rely on a report, read [the limits](#limits-to-know-about).
[NOTES.md](NOTES.md) has the finer rules.

## The policy
The secretary writes one JSON file like [demo/policy.json](demo/policy.json).

| Field | What it says |
|-|-|
| `council` | The number of `seats`, and the `quorum` |
| `elections` | Optional: later councils, in any order, each like `{"from": "2027-05-01", "seats": 9, "quorum": 5}`. No two have the same `from` |
| `hire`, `transfer`, `regrade` | For each, the `required_information`, the `reply_days` and the valid `grounds` |
| `notice_days` | How long after a measure starts the employer may still claim that it's urgent |
| `filing_days` | How long the employer has to apply to the tribunal once an urgent measure is challenged |
| `undo_days` | How long the employer has to undo a measure after a final ruling against it |
| `calendar` | Optional: the weekdays that it's `closed_on`, and `holidays` |

Periods are in calendar days, and leave out the day of the event. One that would end on a closed
day runs on to the next open day.

When the council changes, add an election and leave `council` as it is. Each vote is judged, for
both quorum and seats, by the election with the latest `from` on or before its event's date, or by
`council` if there's none. An election moves no deadline.

The journal's items and grounds match the policy's whatever their case, and the report shows the
policy's spelling. That uses Unicode's full case folding, so "VERSTOSS" matches "Verstoß", and one
list can't have both. People, posts, grades and ids are compared exactly, including their case.

## The journal
Each line is a JSON event. It has a `type`, and the `date` on which it reached the other side.
Events are taken by date, and within a day in the order written. Those after the `--on` day are left
out and counted. The report remarks on an event that came too late or didn't count, and says why.

| `type` | Other fields | What it means |
|-|-|-|
| `request` | `request`, `measure`, optionally `enclosed` and `until` | The employer asks for consent through that last day, or for good, and encloses these items |
| `disclosure` | `request`, `items` | It supplies items. More on a required item restarts a running clock |
| `question` | `request`, `item` | The council asks about an item. If that's required, the clock stops until it's disclosed again |
| `objection` | `request`, `vote`, `grounds` | The council objects. A further objection in time adds its grounds |
| `consent` | `request`, `vote` | It consents |
| `urgency` | `request`, `reason` | The employer says that the measure can't wait for consent |
| `dispute` | `request`, `vote` | The council denies that it's urgent |
| `application` | `request` | The employer asks the tribunal to replace consent, and to confirm any urgency |
| `application_dropped` | `request` | It drops that application |
| `ruling` | `request`, `outcome`, `final` | `consent_replaced`, `consent_refused` or `not_urgent`. Only a final ruling counts. One judgment's final rulings on consent and on urgency may come in either order, with the same date |
| `withdrawal` | `request` | The employer withdraws the request, and gives up its consent and its urgency. A later step that names it has no effect |
| `start`, `end` | `measure` | It actually puts a measure into effect, or ends it |

`request` is an id of your choice, which can't be used twice. A `measure` has a `kind`, a `person`,
a `post` and a `grade`, and changing any of them takes a new request. A measure has at most one open
request. A `vote` says whether the meeting was properly `convened`, how many were `present` and how
many were `in_favour`. It's adopted if the meeting was convened, had a quorum, and more than half of
those present were in favour.

One listed ground is enough for an objection. Any other that it names is left out, and the objection
is then remarked on as counting only in part. A question or a disclosure after the reply period has
no effect. Once the council has consented, or the tribunal has finally ruled on consent, a question
no longer changes the clock, and a disclosure no longer restarts one that has started.

## Urgent measures
A claim of urgency allows a measure provisionally. If the measure has already started, the claim has
to come within `notice_days`. A dispute challenges it, and so does an objection that counts. Without
consent, the measure then continues beyond `filing_days` only if the employer has applied to the
tribunal by then, and only until the application is dropped or the tribunal finally rules against
the measure.

If a request is withdrawn without consent after its urgency was challenged or ruled out, urgency is
barred for that measure until a later request for it gets consent.

## Fixed terms and extensions
A request with `"until": "2027-06-30"` works as usual through that day, which never moves for a
closed day. From the next it's closed as if it had been withdrawn, which can bar urgency. The
measure doesn't end by itself, so record its `end`, or it's listed as one to undo.

To extend it, make a new request for the same measure, with a later `until` or none. The open
request has to have consent, an `until` and no pending application. It's then closed, and its
consent becomes the measure's **earlier consent**. The extension is an ordinary request, and can
itself be extended. Whatever becomes of it, the earlier consent keeps the measure allowed through
its own last day, unless the measure ends first. The report shows both:

    request   R2: waiting for the council
    clock     started 2027-06-14, last day 2027-06-21
    term      until 2027-09-30
    earlier   R1: consent until 2027-06-30
    in force  since 2027-04-01
    next      council: consent or object by 2027-06-21
    next      employer: end the measure by 2027-06-30

**Which consent an `end` uses up** depends on its date. An end exactly on the earlier consent's last
day uses up only that consent, and the open request stays open with any consent that it has. So you
may record the old term's end on its last day, and a start on the next. Any other end uses up both
the earlier consent and the open request's, and closes that request if it had consent. A request
that has no consent yet stays open.

After an earlier consent, `notice_days` count as if the measure started the day after its `until`.
A ruling's `undo_days` stop at the `until` of the request ruled on, and there are none while an
earlier consent lasts.

## Time without permission
If a measure must be undone at the end of a day, and that wasn't so at the end of the day before,
the report remarks on a lapse:

    2027-07-01 lapse (hire Ann Weber as Welder, grade E5): in force without permission from this day

The cause makes no difference, nor does any time to undo the measure. There's no lapse if a start of
that measure on that day is already remarked on. Lapses follow their day's other remarks, by person,
post, grade and kind. They stay whatever happens later.

## What's due before a meeting
`--due-by DATE` shortens the report to the measures that have a next task with a last day on or
before DATE, whoever has to act. Overdue tasks count too.

    tmp/main demo/policy.json demo/first.jsonl --on 2027-03-04 --due-by 2027-03-08

```text
As of 2027-03-04
Left out: 1 event with a later date
Not shown: 1 measure with nothing due by 2027-03-08

ALLOWED (0)

ALLOWED PROVISIONALLY (0)

BLOCKED (1)
  regrade Bo Lind as Buyer, grade E9
    request   R2: waiting for the council
    clock     started 2027-03-01, last day 2027-03-08
    next      council: consent or object by 2027-03-08

MUST BE UNDONE (0)
```

Two kinds of measure are shown whatever DATE is:
- **A measure that must be undone is always shown,** even if that's due at once or only after DATE.
- So is one whose open request has **consent by silence over an unheard reply,** which means an
  objection or a question on that request that had no effect, for any reason. That stops while the
  measure is in force from a start after the reply period.

A measure that's shown has all its rows, and only the remarks and lapses of such measures are kept.
The others are counted. `--on` still says which day is judged. DATE can't be before that day, and
never moves for a closed day.

## Limits to know about
**An objection can be lost, so that silence becomes consent.**
- A misspelt ground or item has no effect, as with "unlawfull", a doubled space, or "salary" where
  the policy says "pay". Nor does Turkish "İ" match "i", or "I" match "ı". The journal isn't
  refused, so read the report's remarks.
- An event with a wrong, later year is left out, and its id isn't checked. The only sign is the
  report's "Left out" line, which counts such events and doesn't name them.
- A vote is judged by the council that sits on the event's date, even if the meeting was earlier. So
  an old council's objection that arrives after an election can lack the new quorum. If more were
  present than there are now seats, the whole journal is refused.
- Editing the policy rewrites the past, since only elections have a date. Rewording a ground voids
  old objections on it. Adding a required item takes away old consents by silence, and the journal
  is refused if one of those was extended.

**The report doesn't warn of these ways around the council.**
- A bar on urgency is on the exact measure. A request with another grade, post or spelling of the
  name can be urgent again.
- A dispute that arrives after a request's `until` has no effect. So a chain of very short urgent
  terms can stay provisional for good.
- Ending a measure and starting it again, even on the same day, renews the notice period for
  urgency.
- An employer who has lost at the tribunal may withdraw and ask again. The new request shows nothing
  of the refusal, and gets consent by silence unless the council objects again.

**A consent can be used up, or linger, without a word.**
- An `end` uses up a consent that was meant for later, even if it only undoes an early start. Only
  an end exactly on the latest earlier consent's last day spares an extension's consent. If the
  extension has itself been extended, the first term's last day no longer does.
- An earlier consent can't be given up before the measure starts. Even if both requests are
  withdrawn, the report says "go ahead with the measure" until the old term ends.

**`--due-by` hides a task that has no last day,** however pressing it is. It doesn't show an
unchallenged urgent measure whose information never comes, or an unused consent that's about to run
out.

**Some refusals don't say what to mend.**
- "A request for this measure is still open" can mean that an application is still pending, even
  though the council has since consented. Record `application_dropped` before the extension.
- "Must be one line of text, with no space at either end" can mean that a pasted name has an
  invisible direction mark, such as U+200F. Type the name afresh.
- A journal is refused if any period would end after 9999-12-31. That close to the end, the order of
  one judgment's two rulings can decide whether it's refused.

## The library
The entry point is `replay` in consent.stet. It reads no files and no clock. Add it to your project
with `stet add THIS_FOLDER council/consent`, and then write:

```stet
import time { Date }
import council/consent { Event, Measure, Policy }

pub fn may_start(policy: Policy, events: [Event], measure: Measure, today: Date) -> Bool {
  consent.replay(policy, events, today).finding(measure).verdict is :allowed | :provisional
}
```

A finding also has the request, with its clock, standing and `until`, any `earlier` consent, and the
next tasks. It has the earlier consent even once the request has its own, when the report leaves it
out. `findings()` lists them all, and `findings_due_by(date)` those that `--due-by` shows, for any
date, even a past one. The remarks on events are in `notes`. `lapses` has each lapse's `date` and
`measure`, in the report's order. `replay` fails with a `BadEvent` if the journal has a mistake.
`Event.parse` reads a line of the journal, and `Name.read` makes a name from text that somebody
typed.

## What's proved, and what's only tested
The proofs are about the library's answers, for any policy, any day, and any journal that it
accepts. They start after the files have been read, and stop before the report is written.

**The brief's three rules are proved:**
1. The reply period never starts before the required information is complete.
2. An objection blocks a measure only if it's timely, properly adopted and names a listed ground.
   Such an objection stands, with all its listed grounds, until the request is closed, the council
   consents or the tribunal finally rules on consent.
3. Consent covers exactly the person, post and grade that were submitted, and the kind of measure.

**These are proved too:**
- Events are taken in the order described above. Questions and disclosures move the clock as
  described, and each vote is judged by the council of its date.
- A measure is allowed exactly when its open request has consent or an earlier consent lasts.
  Silence is consent only after the whole reply period, with no objection that counted.
- No request permits a measure after its `until`. Nothing that happens to an extension takes away or
  lengthens the earlier consent, and an `end` uses up just the consents described above.
- A measure is provisional only on its own request's claim of urgency, and only for as long as
  "Urgent measures" says. No new request gets round a bar on the same measure.
- A measure that's in force without permission is always listed as one to undo. Only a ruling gives
  time for that, and nothing extends that time.
- Somebody acts next on every request that has no consent. The last days to reply, to defend
  urgency, to undo a measure and to end it are shown, and nobody is told to go ahead with a measure
  that isn't allowed.
- `findings_due_by`, which `--due-by` uses, keeps exactly the measures described above, and changes
  none of their findings. It goes by the remarks, and that each unheard reply gets one is only
  tested.

**The rest is only tested.** That includes:
- Reading the two files, and telling which spellings match.
- Which journals are refused, and for which event.
- The remarks and the lapses. It's proved only that the search for lapses never looks ahead past a
  day on which one could begin.
- The other next tasks, and the order of tasks, measures and grounds.
- That an election changes nothing else about an earlier event, and that the order of one judgment's
  two rulings doesn't matter.
- The report's text and its counts, and the remarks that `--due-by` keeps.

The tests compare the library with a slow, independent model on generated policies and journals. A
script also replays 100,000 requests, and then 100,000 extended terms. Each of those takes one or
two seconds, and less than 400 MB. Names, vote counts and the policy's numbers and lists are checked
as they're read.

## Finding your way in the code
| To find | Look in |
|-|-|
| What other projects can use | consent.stet |
| The walk through a journal, and what each event does | src/replay.stet and src/recording.stet |
| One request, its reply period and its urgency | src/request.stet, src/clock.stet and src/urgency.stet |
| Verdicts and next tasks | src/docket.stet, src/permission.stet, src/finding.stet and src/duties.stet |
| Lapses, and what `--due-by` keeps | src/lapse.stet and src/due.stet |
| The claims about whole journals | `replay` in src/replay.stet. Their terms are in src/effects.stet, src/history.stet, src/contest.stet and src/evidence.stet, and their lemmas are in src/proofs/ |
| The owner's worked cases, by rule | src/cases/. Those that need the command itself are in src/main.tests |
| The tests' event builders, and the model | src/samples.tests and src/model.tests |

`sh .ci/run` proves the claims and runs all the tests.
