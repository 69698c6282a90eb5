// This folder has the owner's worked cases, in a file for each group of rules. They use the demo's
// policy, and go from the text of the two files to the report.
import json
import ../docket { Docket, replay }
import ../journal { Event }
import ../policy { Policy }
import ../report { render }
import ../samples {
  april, asks, consents, day, demo_policy, journal_of, june, march, objects, starts, urges,
}

fn replay_files(today: Int, policy_json: [u8], journal: Str) -> Docket {
  events = journal.lines().map(line => Event.parse(line))
  replay(json.decode_strict<Policy>(policy_json), events, day(today))
}

pub fn full_report(today: Int, events: [Event], policy_json: [u8] = demo_policy) -> Text {
  render(replay_files(today, policy_json, journal_of(events)))
}

// The report from the heading that the hire is under, without the headings that list nothing.
pub fn report_on(today: Int, events: [Event], policy_json: [u8] = demo_policy) -> Text {
  full_report(today, events, policy_json)
    .lines()[1..]
    .filter(line => not (line.is_empty() or line.ends_with("(0)") or line.starts_with("Left out")))
    .join("\n")
}

// The lines below the report's REMARKS heading.
pub fn remark_lines(today: Int, events: [Event]) -> List<Text> {
  report = report_on(today, events)
  (_, some(remarks)) = report.cut_text("REMARKS\n") else return []
  remarks.lines().map(line => Text(line.trim()))
}

// The whole of a report that's shortened to what's due by a day.
pub fn short_report(today: Int, due_by: Int, events: [Event]) -> Text {
  render(replay_files(today, demo_policy, journal_of(events)), day(due_by))
}

pub fn shows_nothing(today: Int, due_by: Int, events: [Event], hidden: Str) -> Bool {
  short_report(today, due_by, events) == """
    As of {day(today)}
    Not shown: {hidden} with nothing due by {day(due_by)}

    ALLOWED (0)

    ALLOWED PROVISIONALLY (0)

    BLOCKED (0)

    MUST BE UNDONE (0)

    """
}

pub fn must_be_undone_at_once(report: Str) -> Bool {
  report.starts_with("MUST BE UNDONE (1)") and report.contains("undo the measure at once")
}

pub fn lapse_on(on: Int) -> Text {
  "{day(on)} lapse (hire Ann Weber as Welder, grade E5): in force without permission from this day"
}

pub fn unpermitted_start_on(on: Int) -> Text {
  "{day(on)} start (hire Ann Weber as Welder, grade E5): no permission was on record when it started"
}

// Ann is hired urgently on 1 March, and the council objects two days later.
pub fn opposed_urgent_hire(until: Int? = none) -> List<Event> {
  [asks(march(1), until: until), urges(march(1)), starts(march(1)), objects(march(3))]
}

// Ann is hired from April to the end of June, with the council's consent.
pub fn summer_hire(then: [Event] = []) -> List<Event> {
  [asks(march(1), until: june(30)), consents(march(3)), starts(april(1))] + then
}
