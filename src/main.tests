// These tests run the real main on a simulated machine.
import tasks
import server/scenarios { CommandResult, run_command, start_command, write_file }
import ./samples {
  applies, april, asks, consents, day, demo_policy, ends, hire_bo, inquorate, journal_of, june,
  march, objects, rules, september, starts, urges, withdraws,
}

const demo_journal: [u8] = embed "../demo/journal.jsonl"
const demo_report: [u8] = embed "../demo/report.txt"

const command = "policy journal --on 2027-03-18"

fn text_of(bytes: [u8]) -> Text { bytes.utf8() else panic("the demo's files are UTF-8") }

fn with_demo(scene: fn()) {
  scenarios.run(main, autostart: false, () => {
    write_file("policy", demo_policy)
    write_file("journal", demo_journal)
    scene()
  })
}

fn refusal(message: Str) -> CommandResult {
  CommandResult { exit_code: 1, stderr: "consent: {message}\n" }
}

test "the demo gives its report, with either kind of line ending" with scenarios {
  with_demo(() => {
    expect run_command(command) == CommandResult { stdout: text_of(demo_report) }
    write_file("journal", demo_journal.replace("\n", "\r\n"))
    expect run_command(command) == CommandResult { stdout: text_of(demo_report) }
  })
}

test "an empty journal lists nothing" with scenarios {
  with_demo(() => {
    write_file("journal", "")
    expect run_command(command).stdout.ends_with("BLOCKED (0)\n\nMUST BE UNDONE (0)\n")
  })
}

test "a byte-order mark may come before a blank line, or before nothing" with scenarios {
  with_demo(() => {
    write_file("journal", concat(["\u{feff}\r\n", demo_journal]))
    expect run_command(command) == CommandResult { stdout: text_of(demo_report) }
    write_file("journal", "\u{feff}")
    expect run_command(command).stdout.ends_with("BLOCKED (0)\n\nMUST BE UNDONE (0)\n")
  })
}

test "a mistake in the journal names its line, and no report is printed" with scenarios {
  with_demo(() => {
    write_file("journal", demo_journal.replace(`"R2"`, `"R1"`))
    expect run_command(command) == refusal("journal line 6: another request already has this id")
    write_file("journal", demo_journal.replace(`"in_favour": 4`, `"in_favour": 6`))
    expect run_command(command)
      == refusal(`journal line 4: "vote": has more votes in favour than members present`)
  })
}

test "a term can't end before its request's date, but may end on it" with scenarios {
  with_demo(() => {
    write_file("journal", journal_of([asks(1, until: 0)]))
    expect run_command(command)
      == refusal("journal line 1: the term ends before the request's date")
    write_file("journal", journal_of([asks(1, until: 1)]))
    expect run_command(command).exit_code == 0
  })
}

test "only a consent can be extended, and only to a later day" with scenarios {
  first = asks(march(1), until: june(30))
  no_later = [first, consents(march(3)), starts(april(1)), asks(june(14), "R2", until: june(30))]
  with_demo(() => {
    write_file("journal", journal_of(no_later))
    expect run_command("policy journal --on 2027-06-14")
      == refusal("journal line 4: an extension must end later than the consent it extends")
    write_file("journal", journal_of([first, asks(march(2), "R2", until: september(30))]))
    expect run_command(command)
      == refusal("journal line 2: a request for this measure is still open")
  })
}

test "the order of a judgment's rulings matters if the time to undo would pass 9999"
    with scenarios {
  first = time.days_between(day(0), Date { year: 9999, month: 12, day: 1 })
  pending = [asks(first), urges(first), starts(first), objects(first + 1), applies(first + 2)]
  (replaced, not_urgent) = (rules(first + 19, :consent_replaced), rules(first + 19, :not_urgent))
  with_demo(() => {
    write_file("journal", journal_of(pending + [replaced, not_urgent]))
    expect run_command("policy journal --on 9999-12-20").stdout.contains("""
      ALLOWED (1)
        hire Ann Weber as Welder, grade E5
          request   R1: the tribunal replaced consent on 9999-12-20
      """)
    write_file("journal", journal_of(pending + [not_urgent, replaced]))
    expect run_command("policy journal --on 9999-12-20")
      == refusal("journal line 6: a period would end after 9999-12-31")
  })
}

test "an unknown field is reported with the journal's line alone" with scenarios {
  with_demo(() => {
    write_file("journal", demo_journal.replace(`"item":`, `"itme":`))
    expect run_command(command)
      == refusal("journal line 2: itme isn't allowed here. Did you mean item?")
    write_file("journal", demo_journal.replace(`"item":`, `"x": 1, "item":`))
    expect run_command(command)
      == refusal("journal line 2: the name at column 61 isn't allowed here")
    write_file("journal", demo_journal.replace(`"in_favour": 4`, `"in_favor": 4`))
    expect run_command(command)
      == refusal(`journal line 4: "vote": in_favor isn't allowed here. Did you mean in_favour?`)
  })
}

fn is_readable(line: [u8]) -> Bool {
  _ = Event.parse(line) catch _ { return false }
  true
}

// Changes each letter of the journal in turn, which reaches every field and value at any depth.
test "a slip that can't be read names its own line, and no other" {
  for at, byte in demo_journal {
    if not byte.is_letter() { continue }
    var journal = copy demo_journal
    journal[at] = '?'
    line = demo_journal[..at].split('\n').count()
    if is_readable(journal.split('\n').list()[line - 1]) { continue }

    message = answer(demo_policy, journal, Date { year: 2027, month: 3, day: 18 }) catch e {
      e.message
    }

    expect message.strip_prefix("journal line {line}: ") is some(reason)
      and not reason.contains("line ")
  }
}

test "a policy that can't work is refused" with scenarios {
  (right, wrong, message) = each(
    (`"quorum": 4`, `"quorum": 8`, `"council": needs a quorum from 1 to the number of seats`),
    (`"quorum": 4`, `"quorum": 0`, `"council": needs a quorum from 1 to the number of seats`),
    (`"reply_days": 7`, `"reply_days": 0`, `"hire": needs a reply period of at least one day`),
  )
  with_demo(() => {
    write_file("policy", demo_policy.replace(right, wrong))
    expect run_command(command) == refusal("policy: {message}")
  })
}

test "a list in the policy can't repeat an entry in another case" with scenarios {
  (entry, added, list) = each(
    (`"not advertised"`, `"Verstoß", "VERSTOSS"`, "hire.grounds"),
    (`"job description"`, `"Job Description"`, "regrade.required_information"),
  )
  with_demo(() => {
    write_file("policy", demo_policy.replace(entry, "{entry}, {added}"))
    expect run_command(command)
      == refusal("policy: \"{list}\": has an entry that appears twice, apart from its case")
  })
}

test "an election that can't work, or a second on the same day, is refused" with scenarios {
  first = `{"from": "2027-05-01", "seats": 9, "quorum": 5}`
  bad_quorum = `"elections[1]": needs a quorum from 1 to the number of seats`
  (second, message) = each(
    (`{"from": "2027-05-01", "seats": 7, "quorum": 4}`, `"elections": has two from the same day`),
    (first, `"elections": has two from the same day`),
    (`{"from": "2031-05-01", "seats": 5, "quorum": 6}`, bad_quorum),
    (`{"from": "2031-05-01", "seats": 5, "quorum": 0}`, bad_quorum),
  )
  with_demo(() => {
    elections = "\"elections\": [{first}, {second}]"
    write_file("policy", demo_policy.replace(`"calendar"`, "{elections}, \"calendar\""))
    expect run_command(command) == refusal("policy: {message}")
  })
}

test "a missing file or date is a mistake in the command" with scenarios {
  with_demo(() => {
    expect run_command("policy x --on 2027-03-18")
      == CommandResult { exit_code: 2, stderr: "consent: \"x\": no such file or folder\n" }
    expect run_command("policy journal").exit_code == 2
    expect run_command("policy journal --on 2027-02-30").exit_code == 2
    expect run_command("--help").stdout.contains("usage")
  })
}

// Changes one byte of either file, or truncates it there.
test "damaged input doesn't hang or crash the program" (
  in_policy: Bool,
  position: u16,
  new_byte: u8?,
) {
  var policy = copy demo_policy, journal = copy demo_journal
  edit input = if in_policy { policy } else { journal }
  index = Int(position) % input.size
  if new_byte is some(byte) { input[index] = byte } else { input.truncate(index) }
  _ = tasks.isolated(limits: tasks.Limits { cpu: :total(1s), memory: 1 << 28 }, () => {
    answer(policy, journal, Date { year: 9999, month: 12, day: 31 }) catch e { e.message }
  })
}

test "a reader that goes away ends the tool with 141" with scenarios {
  with_demo(() => {
    process = start_command(command)
    process.close_output()
    expect process.wait_for_exit(1m) == 141
  })
}

// Cem's objection is the one that counts. Without it, he'd have consent by silence.
test "an objection counts however its ground was typed" with scenarios {
  typed =
    each("Fo\u{308}rderplan 2", `Fo\u0308rderplan 2`, "För\u{ad}derplan 2", "Förderplan\u{a0}2")
  with_demo(() => {
    write_file("policy", demo_policy.replace("not advertised", "Förderplan 2"))
    write_file("journal", demo_journal.replace("not advertised", typed))
    expect run_command(command).stdout
      == text_of(demo_report).replace("not advertised", "Förderplan 2")
  })
}

fn due_by(date: Str) -> CommandResult {
  run_command("policy journal --on 2027-03-10 --due-by {date}")
}

test "--due-by shortens the demo's report" with scenarios {
  short = """
    As of 2027-03-10
    Left out: 3 events with a later date
    Not shown: 3 measures with nothing due by 2027-03-15

    ALLOWED (0)

    ALLOWED PROVISIONALLY (1)
      hire Cem Aydin as Boiler operator, grade E7
        request   R3: the council objected on 2027-03-10 (not advertised)
        clock     started 2027-03-08, last day 2027-03-15
        urgency   challenged on 2027-03-10
        in force  since 2027-03-08
        next      employer: defend the urgent measure at the tribunal by 2027-03-15

    BLOCKED (0)

    MUST BE UNDONE (0)

    """
  ann = """
    BLOCKED (1)
      hire Ann Weber as Welder, grade E5
        request   R1: waiting for the council
        clock     started 2027-03-09, last day 2027-03-16
        next      council: consent or object by 2027-03-16
    """
  with_demo(() => {
    expect due_by("2027-03-15") == CommandResult { stdout: short }
    for date in ["2027-03-16", "2027-12-31", "9999-12-31"] {
      hidden = "2 measures with nothing due by {date}"
      stdout = short
        .replace("3 measures with nothing due by 2027-03-15", hidden)
        .replace("BLOCKED (0)", ann)
      expect due_by(date) == CommandResult { stdout }
    }
  })
}

test "--due-by may be the --on day, and doesn't move from a Sunday" with scenarios {
  date = each("2027-03-10", "2027-03-14")
  with_demo(() => {
    expect due_by(date).stdout == """
      As of 2027-03-10
      Left out: 3 events with a later date
      Not shown: 4 measures with nothing due by {date}

      ALLOWED (0)

      ALLOWED PROVISIONALLY (0)

      BLOCKED (0)

      MUST BE UNDONE (0)

      """
  })
}

test "a mistake is refused even if --due-by would hide its measure" with scenarios {
  events = [
    asks(1),
    asks(1, "R2", hire_bo),
    withdraws(2),
    consents(2, "R2"),
    consents(3),
    consents(3, "R2"),
    asks(4, "R3"),
    ends(4, hire_bo),
    objects(5, "R3", inquorate),
  ]
  with_demo(() => {
    write_file("journal", journal_of(events))
    expect run_command("policy journal --on 2027-03-05 --due-by 2027-03-11")
      == refusal("journal line 8: this measure isn't in force")
  })
}

test "--due-by has to be a date, and not before the --on day" with scenarios {
  no_date = "must be a date, such as 2026-01-02"
  (date, reason) =
    each(("2027-03-09", "is before the --on day"), ("soon", no_date), ("2027-04-31", no_date))
  with_demo(() => {
    expect due_by(date)
      == CommandResult { exit_code: 2, stderr: "consent: --due-by {reason} (see --help)\n" }
  })
}
