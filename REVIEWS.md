# Reviews

## 2027-01-09, at eb2d0ae: no bug found

### What was tried
- **The rules.** A throwaway day-by-day model of NOTES.md agreed with the built program on 5,000
  random journals of hires, on three days each: verdicts, deadlines, refused journals, and the
  measures, rows, remarks and count that `--due-by` keeps. By hand: elections around a vote, two
  rulings on one day, extensions that meet urgency, and the last days of 9999.
- **The files.** Repeated, misplaced and missing fields, odd dates and numbers, CRLF, byte-order
  marks, other encodings, deep nesting, invisible characters, a journal cut short or given twice, a
  link, a pipe and a full disk. Each was read as README.md and NOTES.md say, or refused.
- **The library,** from another project: dates from year 1 to 9999, typed names, and an empty and a
  doubled journal.
- **Size.** 100,000 terms that end on one day, a chain of 100,000 extensions, and 300,000 events on
  one request took at most a second each. With 200 elections and 200 grounds, 100,000 objections
  took 4 seconds.

### For the owner to decide
Each follows README.md or NOTES.md, so none is a bug, but each could hurt a user. All were seen with
the demo's policy, in 2027. R1 is a complete request on 03-01, with a last day to reply of 03-08.

1. **A typo can turn an objection into consent, and `--due-by` then hides the warning.** On 03-03
   the council objects on "unlawfull", or on "not  advertised" with two spaces, or asks about
   "salary" where the policy says "pay". On 03-09 the hire has consent by silence. The full report
   has a remark. With `--due-by 2027-03-16` the objection on "unlawfull" leaves only "Not shown: 1
   measure". Should an unlisted word be refused, or such a remark always be kept? A misspelt ground
   beside a listed one is dropped with no remark at all.
2. **A new spelling or grade gets round a bar on urgency.** The tribunal finally refuses Ann Weber's
   urgent hire on 04-06. On 04-07 the employer ends it, asks for "Ann weber" or for grade E6, claims
   urgency and starts. That's allowed provisionally, with no remark. Should it get one?
3. **Short terms can keep urgency out of the council's reach.** R1 is urgent, until 03-03. The
   employer ends the hire that day, and asks, claims and starts again on 03-04. A dispute of R1 on
   03-04 has no effect, and the hire is provisional again. This can be repeated. The last ticket
   settled the late dispute, but didn't mention repeating.
4. **Ending and restarting on one day renews the notice period.** A hire has been in force without
   permission since 03-01. On 09-01 come a request, an end, a start and a claim of urgency. It's
   allowed provisionally, "since 2027-09-01", and only the remarks on its starts show the past.
5. **Ending a measure uses up consent that was meant for later.** R1 has consent until 06-30, and
   its extension has consent until 09-30. The secretary records an end on 06-30 and a start on
   07-01. The hire must be undone at once, and nothing says that the end used up the extension. The
   same happens when an early start is undone after the council has consented.
6. **`--due-by` hides what has no last day, however pressing.** An unchallenged urgent hire whose
   information never comes is still provisional in 2030, and isn't shown. Nor, on 06-29 and due by
   07-05, is an unused consent that runs out on 06-30.
7. **An earlier consent can't be given up before the measure starts.** R1 has consent until 06-30
   and is extended by R2. The employer withdraws both. The report remarks that R1 was closed, and
   still says "go ahead with the measure".
8. **One judgment on both points has to be written in one order.** A final `not_urgent` and then
   `consent_refused` works. The other way round, the journal is refused with "no application about
   this request is before the tribunal".

NOTES.md's open question stands too: `--due-by` shows every measure that must be undone, where its
ticket would hide some.

## 2027-01-09, at 3d700a5: a second look, and no bug found

### What was tried
This review looked where the one above didn't.
- **Other policies, and following the report's advice.** 2,000 random policies each got a journal
  that grew an event at a time. They had every kind of measure, periods of 0 days, empty lists, six
  closed weekdays and dense holidays, around New Year and the end of February. After each event the
  report's tasks were carried out, and replies and applications were tried on their last day and a
  day late. Every task could be done, and every last day was exact. No measure that `--due-by` hid
  became allowed, or one to undo, just by waiting through DATE. No event touched another measure.
- **Whether remarks are true.** Of about 40,000 events said to have no effect, just one kind changed
  the report. A final ruling after the council's own consent rightly ends the tribunal's task.
- **Arguments.** Repeated, joined, empty and misspelt options, odd dates, swapped files, a folder,
  `-` and a closed output. Each exit code was README.md's. Of a repeated option, the last counts.
- **Text and numbers.** All 2,927 cased characters of Unicode 14 in a ground, in each case and with
  accents taken apart. Only "ı" missed its capital, as README.md says. Persian, Sinhala, Mongolian
  and Japanese names, and the policy's numbers from -1 to 2^63.
- **The library.** README.md's `may_start` as printed, a policy and events built in code, and a
  policy written as JSON and read back.
- **Size.** 100,000 objections with non-ASCII names took 1.4 seconds. 10,000 requests with 50 items
  each, and a year of holidays, took 1.1.

### For the owner to decide
Again none is a bug, since each follows README.md or NOTES.md. The policy and R1 are as above, unless
the case changes them.

9. **Editing the policy rewrites the past.** The council objects on "unlawful" on 03-03. Once that
   ground is reworded as "against the law", the hire has had consent by silence since March, with
   only a remark. Or R1 has consent by silence, the hire starts on 04-01, and a required item is
   added later. The hire must then be undone at once, and if it has been extended, the journal is
   refused. Should these lists have a `from` day, as councils do?
10. **A wrong year can turn an objection into consent, with no remark.** The objection of 03-03 is
    dated 2028. On 03-09 the report says "go ahead with the measure", and the only sign is "Left
    out: 1 event with a later date". Such an event's id isn't checked either. Should the report name
    the events that it leaves out?
11. **Time in force without permission can leave no trace.** R1 has consent until 06-30, and the
    hire starts on 04-01 and is never ended. R2 comes on 09-01. On 09-09 the hire is allowed, "in
    force since 2027-04-01", and nothing shows the 70 days that had no permission. A start that's
    too soon does keep its remark.
12. **A repeated request doesn't show that the council has already won.** The council objects to R1,
    and the tribunal finally refuses consent on 04-06. On 04-07 the employer withdraws, and asks
    again for the same hire. The report shows an ordinary request, and on 04-15 consent by silence.
    Should it mention the refusal while the council can still object?
13. **An election can void the old council's objection.** It votes with 4 present and 3 in favour,
    and the objection arrives on 03-05, the first day of a council with a quorum of 5. It has "no
    quorum", and silence becomes consent. If 7 were present and the new council has 5 seats, the
    whole journal is refused. Should a vote be able to give its meeting's date?
14. **Two refusals don't say what to mend.** R1 is until 06-30. The council objects, the employer
    applies, and the council then consents. Unless `application_dropped` is recorded too, an
    extension is refused with "a request for this measure is still open". And a pasted name with an
    invisible direction mark, such as U+200F, is refused with "must be one line of text, with no
    space at either end", though it looks like just that.

The Turkish gap in README.md is one more way into point 1. An objection on "iş güvenliği", where the
policy says "İş güvenliği", has no effect, and silence becomes consent.
