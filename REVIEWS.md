# Reviews

## 2027-01-09, at eb2d0ae: no bug found

### What was tried
- **The rules.** A throwaway day-by-day model of NOTES.md agreed with the built program on 5,000
  random journals of hires, on three days each: verdicts, deadlines, refused journals, and the
  measures, rows, remarks and count that `--due-by` keeps. By hand: elections around a vote, two
  rulings on one day, extensions that meet urgency, and the last days of 9999.
- **The files.** Repeated, misplaced and missing fields, odd dates and numbers, CRLF, byte-order
  marks, other encodings, deep nesting, invisible characters, a journal cut short or given twice, a
  link, a pipe and a full disk. Each was read as README.md and NOTES.md say, or refused.
- **The library,** from another project: dates from year 1 to 9999, typed names, and an empty and a
  doubled journal.
- **Size.** 100,000 terms that end on one day, a chain of 100,000 extensions, and 300,000 events on
  one request took at most a second each. With 200 elections and 200 grounds, 100,000 objections
  took 4 seconds.

### For the owner to decide
Each follows README.md or NOTES.md, so none is a bug, but each could hurt a user. All were seen with
the demo's policy, in 2027. R1 is a complete request on 03-01, with a last day to reply of 03-08.

1. **A typo can turn an objection into consent, and `--due-by` then hides the warning.** On 03-03
   the council objects on "unlawfull", or on "not  advertised" with two spaces, or asks about
   "salary" where the policy says "pay". On 03-09 the hire has consent by silence. The full report
   has a remark. With `--due-by 2027-03-16` the objection on "unlawfull" leaves only "Not shown: 1
   measure". Should an unlisted word be refused, or such a remark always be kept? A misspelt ground
   beside a listed one is dropped with no remark at all.
2. **A new spelling or grade gets round a bar on urgency.** The tribunal finally refuses Ann Weber's
   urgent hire on 04-06. On 04-07 the employer ends it, asks for "Ann weber" or for grade E6, claims
   urgency and starts. That's allowed provisionally, with no remark. Should it get one?
3. **Short terms can keep urgency out of the council's reach.** R1 is urgent, until 03-03. The
   employer ends the hire that day, and asks, claims and starts again on 03-04. A dispute of R1 on
   03-04 has no effect, and the hire is provisional again. This can be repeated. The last ticket
   settled the late dispute, but didn't mention repeating.
4. **Ending and restarting on one day renews the notice period.** A hire has been in force without
   permission since 03-01. On 09-01 come a request, an end, a start and a claim of urgency. It's
   allowed provisionally, "since 2027-09-01", and only the remarks on its starts show the past.
5. **Ending a measure uses up consent that was meant for later.** R1 has consent until 06-30, and
   its extension has consent until 09-30. The secretary records an end on 06-30 and a start on
   07-01. The hire must be undone at once, and nothing says that the end used up the extension. The
   same happens when an early start is undone after the council has consented.
6. **`--due-by` hides what has no last day, however pressing.** An unchallenged urgent hire whose
   information never comes is still provisional in 2030, and isn't shown. Nor, on 06-29 and due by
   07-05, is an unused consent that runs out on 06-30.
7. **An earlier consent can't be given up before the measure starts.** R1 has consent until 06-30
   and is extended by R2. The employer withdraws both. The report remarks that R1 was closed, and
   still says "go ahead with the measure".
8. **One judgment on both points has to be written in one order.** A final `not_urgent` and then
   `consent_refused` works. The other way round, the journal is refused with "no application about
   this request is before the tribunal".

NOTES.md's open question stands too: `--due-by` shows every measure that must be undone, where its
ticket would hide some.
