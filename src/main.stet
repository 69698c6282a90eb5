// The command, which reads the secretary's two files and prints the report.
import cli
import io
import json
import system
import time { Date }
import ./docket
import ./journal { Event }
import ./policy { Policy }
import ./report

// Says which staffing measures may go ahead, and who acts next.
data Options {
  policy: cli.File,   // the workplace's rules, as JSON
  journal: cli.File,  // what has happened, with one JSON event on each line
  on: Date,           // report how things stand at the end of this day
  due_by: Date?,      // show only what's due by this day, or needs attention anyway
}

Options is cli.Cli {
  policy as "POLICY", journal as "JOURNAL", on as "--on DATE", due_by as "--due-by DATE"
}

const byte_order_mark = "\u{feff}"

type Invalid { message: Text }

fn answer(policy_json: [u8], journal_lines: [u8], today: Date, due_by: Date? = none) -> Text {
  policy = json.decode_strict<Policy>(policy_json) catch e {
    fail Invalid { message: "policy: {e}" }
  }

  unmarked = journal_lines.strip_prefix(byte_order_mark) else journal_lines
  var events = List<Event>(), line_numbers = List<Int>(), line_number = 0
  for line in unmarked.split('\n') {
    line_number += 1
    if line.trim().is_empty() { continue }
    event = Event.parse(line) catch e {
      // The JSON reader sees one line at a time, so its own line number would mislead.
      reason = "{e}".replace("line 1: ", "")
      fail Invalid { message: "journal line {line_number}: {reason}" }
    }

    events.push(event)
    line_numbers.push(line_number)
  }

  replayed = docket.replay(policy, events, today) catch bad {
    fail Invalid { message: "journal line {line_numbers[bad.index]}: {bad.mistake.text}" }
  }

  report.render(replayed, due_by)
}

fn report_error(exit_code: u8, message: Str) -> u8 {
  io.report(exit_code, "consent: {system.unquoted_line(message)}")
}

fn main() -> u8 {
  options = cli.read<Options>("consent") catch e { return cli.report(e) }
  if options.due_by is some(date) and date < options.on {
    return cli.report(cli.invalid("consent", "--due-by is before the --on day"))
  }

  text = answer(
    io.read(options.policy.path()),
    io.read(options.journal.path()),
    options.on,
    options.due_by,
  ) catch e {
    return match e {
      Invalid(invalid) => report_error(1, invalid.message)
      io.Error(reason) => report_error(2, "{reason}")
    }
  }

  io.with_stdout(add => add(text)) catch e {
    return report_error(3, "the output is incomplete: {e}")
  }

  0
}
