# Waiting for Council Consent

A library, with a small command, that replays an employer's requests to hire, transfer or regrade
staff through a works council's questions and objections. For a given day it lists what's allowed,
what may continue provisionally, what's blocked, what must be undone, and who acts next.

    stet build
    tmp/main demo/policy.json demo/journal.jsonl --on 2027-03-18

That prints [demo/report.txt](demo/report.txt). The command exits with 1 for a mistake in either
file, with 2 for a wrong argument or a file that can't be read, and with 3 if output was lost.
[NOTES.md](NOTES.md) has the choices that were made where the spec is silent.

## The policy
The secretary writes one JSON file like [demo/policy.json](demo/policy.json).

| Field | What it says |
|-|-|
| `council` | The number of `seats`, and the `quorum` |
| `hire`, `transfer`, `regrade` | For each, the `required_information`, the `reply_days` and the valid `grounds` |
| `notice_days` | How long after a measure starts the employer may still claim that it's urgent |
| `filing_days` | How long the employer has to apply to the tribunal once an urgent measure is challenged |
| `undo_days` | How long the employer has to undo a measure after a final ruling against it |
| `calendar` | Optional: the weekdays that it's `closed_on`, and `holidays` |

Periods are in calendar days, and leave out the day of the event. One that would end on a closed
day runs on to the next open day.

## The journal
Each line is a JSON event, as in [demo/journal.jsonl](demo/journal.jsonl). It has a `type`, and the
`date` on which it reached the other side. Events are taken by date, and within a day in the order
written. Those after the `--on` day are left out and counted. The report remarks on an event that
came too late or didn't count, and says why.

| `type` | Other fields | What it means |
|-|-|-|
| `request` | `request`, `measure`, optionally `enclosed` | The employer asks for consent, and encloses these items |
| `disclosure` | `request`, `items` | It supplies items. More on a required item restarts a running clock |
| `question` | `request`, `item` | The council asks about an item. If that's required, the clock stops until it's disclosed again |
| `objection` | `request`, `vote`, `grounds` | The council objects |
| `consent` | `request`, `vote` | It consents |
| `urgency` | `request`, `reason` | The employer says that the measure can't wait for consent |
| `dispute` | `request`, `vote` | The council denies that it's urgent |
| `application` | `request` | The employer asks the tribunal to replace consent, and to confirm any urgency |
| `application_dropped` | `request` | It drops that application |
| `ruling` | `request`, `outcome`, `final` | `consent_replaced`, `consent_refused` or `not_urgent`. Only a final ruling counts |
| `withdrawal` | `request` | The employer withdraws the request |
| `start`, `end` | `measure` | It actually puts a measure into effect, or ends it |

`request` is an id of your choice. A `measure` has a `kind`, a `person`, a `post` and a `grade`, and
changing any of them takes a new request. A `vote` says whether the meeting was properly `convened`,
how many were `present` and how many were `in_favour`. It's adopted if the meeting was convened, had
a quorum, and more than half of those present were in favour.

## The library
The entry point is `replay` in src/docket.stet. It reads no files and no clock. From a module in src/:

```stet
import time { Date }
import ./docket
import ./journal { Event }
import ./policy { Measure, Policy }

pub fn may_start(policy: Policy, events: [Event], measure: Measure, today: Date) -> Bool {
  docket.replay(policy, events, today).finding(measure).verdict is :allowed | :provisional
}
```

A finding also has the request, with its clock and standing, and the next tasks. `findings()` lists
them all. `replay` fails with a `BadEvent` if the journal has a mistake.

## What's proved, and what's only tested
These are proved of the steps on a request, and of the findings drawn from it:
- The reply period runs only while no required item is missing or questioned, and starts on the day
  of the request or disclosure that completed the information.
- An objection blocks an undecided request exactly when it's timely, properly adopted and names a
  listed ground. Any other objection changes nothing.
- Silence is consent only if the request is undecided and all of the reply days have passed. No
  question, disclosure or objection takes consent back.
- A measure is allowed exactly when an open request for that same kind, person, post and grade has
  consent.
- Against an objection, an urgent measure continues only while the tribunal has the case or the
  filing deadline hasn't passed. It doesn't continue without consent after a missed deadline or a
  final ruling against it, and a late application doesn't revive it.
- Every measure that's in force without permission is among the findings, as one to undo.
- Every requested measure that has no consent has a next task.

The rest is only tested: putting events in order and passing each to its request, closing requests,
the length of the notice, filing and undoing periods, that no period runs longer than it should,
which task comes next, reading the files and writing the report. Verdicts, reply periods and dates
for undoing are also compared with an independent model on generated histories. Names, vote counts
and the policy's numbers are checked as they're read. A script replays 100,000 requests, which
takes about a second and 270 MB.
