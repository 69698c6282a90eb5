// The owner's worked cases, from the text of the two files to the report. They use the demo's
// policy, and are about hires in 2027.
import json
import time { Date }
import ./docket { BadEvent, replay }
import ./journal { Event }
import ./policy { Policy }
import ./report { render }

const demo_policy: [u8] = embed "../demo/policy.json"

const hire = `"measure": {"kind": "hire", "person": "Ann Weber", "post": "Welder", "grade": "E5"}`
const all_items = `["applications", "pay", "effect on staff"]`

fn event(on: Str, label: Str, fields: Str) -> Event {
  Event.parse("\{\"date\": \"2027-{on}\", \"type\": \"{label}\", {fields}}")
}

fn step(on: Str, label: Str, fields: Str, request: Str = "R1") -> Event {
  event(on, label, "\"request\": \"{request}\", {fields}")
}

fn vote(present: Int = 4, in_favour: Int = 3) -> Text {
  "\"vote\": \{\"convened\": true, \"present\": {present}, \"in_favour\": {in_favour}}"
}

fn asks(on: Str, request: Str = "R1", enclosed: Str = all_items) -> Event {
  step(on, "request", "{hire}, \"enclosed\": {enclosed}", request)
}

fn asks_until(on: Str, request: Str, until: Str) -> Event {
  step(on, "request", "{hire}, \"enclosed\": {all_items}, \"until\": \"2027-{until}\"", request)
}

fn objects(
  on: Str,
  grounds: Str = `["unlawful"]`,
  voted: Str = vote(),
  request: Str = "R1",
) -> Event {
  step(on, "objection", "{voted}, \"grounds\": {grounds}", request)
}

fn applies(on: Str, request: Str = "R1") -> Event {
  event(on, "application", "\"request\": \"{request}\"")
}

fn rules(on: Str, outcome: Str, request: Str = "R1") -> Event {
  step(on, "ruling", "\"outcome\": \"{outcome}\", \"final\": true", request)
}

fn urges(on: Str, request: Str = "R1") -> Event {
  step(on, "urgency", `"reason": "the line would stop"`, request)
}

fn withdraws(on: Str, request: Str = "R1") -> Event {
  event(on, "withdrawal", "\"request\": \"{request}\"")
}

fn starts(on: Str) -> Event { event(on, "start", hire) }

fn ends(on: Str) -> Event { event(on, "end", hire) }

fn date_of(day: Str) -> Date { json.decode<Date>("\"2027-{day}\"") }

// The report from the heading that the hire is under, without the headings that list nothing.
fn report_on(today: Str, events: [Event], policy_json: [u8] = demo_policy) -> Text {
  report = render(replay(json.decode_strict<Policy>(policy_json), events, date_of(today)))
  report.lines()[1..]
    .filter(line => not (line.is_empty() or line.ends_with("(0)") or line.starts_with("Left out")))
    .join("\n")
}

// Ann is hired from April to the end of June, with the council's consent.
fn summer_hire(then: [Event] = []) -> List<Event> {
  var events: List<Event> = [asks_until("03-01", "R1", "06-30"), step("03-03", "consent", vote())]
  events.push(starts("04-01"))
  events.extend(then)
  events
}

// The whole of a report that's shortened to what's due by a day.
fn short_report(today: Str, due_by: Str, events: [Event]) -> Text {
  render(replay(json.decode_strict<Policy>(demo_policy), events, date_of(today)), date_of(due_by))
}

fn shows_nothing(today: Str, due_by: Str, events: [Event], hidden: Str) -> Bool {
  short_report(today, due_by, events) == """
    As of 2027-{today}
    Not shown: {hidden} with nothing due by 2027-{due_by}

    ALLOWED (0)

    ALLOWED PROVISIONALLY (0)

    BLOCKED (0)

    MUST BE UNDONE (0)

    """
}

test "a summer hire is due by its last day, and no sooner" {
  expect shows_nothing("06-15", "06-29", summer_hire(), hidden: "1 measure")

  report = short_report(each("06-15", "06-30"), "06-30", summer_hire())
  expect report.lines()[1] == "Not shown: 0 measures with nothing due by 2027-06-30"
  expect report.contains("ALLOWED (1)\n  hire Ann Weber")
  expect report.contains("employer: end the measure by 2027-06-30\n")
}

test "a measure that's due is shown with all its rows, even a task that's due later" {
  events = summer_hire([asks_until("06-14", "R2", "09-30")])
  expect shows_nothing("06-15", "06-20", events, hidden: "1 measure")
  expect short_report("06-15", "06-21", events).contains("""
    ALLOWED (1)
      hire Ann Weber as Welder, grade E5
        request   R2: waiting for the council
        clock     started 2027-06-14, last day 2027-06-21
        term      until 2027-09-30
        earlier   R1: consent until 2027-06-30
        in force  since 2027-04-01
        next      council: consent or object by 2027-06-21
        next      employer: end the measure by 2027-06-30

    """)
}

test "an overdue task is due" {
  events = [
    asks("03-01"),
    urges("03-01"),
    starts("03-01"),
    objects("03-03"),
    applies("03-05"),
    rules("04-06", "consent_refused"),
  ]
  expect short_report("04-22", "04-22", events).ends_with("""
        in force  since 2027-03-01
        next      employer: undo the measure, overdue since the end of 2027-04-20
        next      employer: withdraw the request

    REMARKS
      2027-04-06 lapse (hire Ann Weber as Welder, grade E5): in force without permission from this day

    """)
}

test "just the remarks on a shown measure are kept, even those on its closed request" {
  hire_bo = hire.replace("Ann Weber", "Bo Lind")
  events = [
    asks("03-01"),
    step("03-01", "request", "{hire_bo}, \"enclosed\": {all_items}", "R2"),
    withdraws("03-02"),
    step("03-02", "consent", vote(), "R2"),
    step("03-03", "consent", vote()),
    step("03-03", "consent", vote(), "R2"),
    asks("03-04", "R3"),
    objects("03-05", voted: vote(3, 3), request: "R3"),
  ]
  expect report_on("03-05", events).contains("2027-03-03 consent (R2): no effect")
  expect shows_nothing("03-05", "03-10", events, hidden: "2 measures")
  expect short_report("03-05", "03-11", events) == """
    As of 2027-03-05
    Not shown: 1 measure with nothing due by 2027-03-11

    ALLOWED (0)

    ALLOWED PROVISIONALLY (0)

    BLOCKED (1)
      hire Ann Weber as Welder, grade E5
        request   R3: waiting for the council
        clock     started 2027-03-04, last day 2027-03-11
        next      council: consent or object by 2027-03-11

    MUST BE UNDONE (0)

    REMARKS
      2027-03-03 consent (R1): no effect, as the request was closed
      2027-03-05 objection (R3): no effect, as the meeting had no quorum

    """
}

// The lines below the report's REMARKS heading.
fn remarks_on(today: Str, events: [Event]) -> List<Text> {
  report = report_on(today, events)
  (_, some(remarks)) = report.cut_text("REMARKS\n") else return []
  remarks.lines().map(line => Text(line.trim()))
}

fn questions(on: Str, item: Str) -> Event { step(on, "question", "\"item\": \"{item}\"") }

test "--due-by shows a hire that has consent by silence over a misspelt objection" {
  expect short_report("03-09", "03-16", [asks("03-01"), objects("03-03", `["unlawfull"]`)]) == """
    As of 2027-03-09
    Not shown: 0 measures with nothing due by 2027-03-16

    ALLOWED (1)
      hire Ann Weber as Welder, grade E5
        request   R1: consent by silence after 2027-03-08
        clock     started 2027-03-01, last day 2027-03-08
        next      employer: go ahead with the measure

    ALLOWED PROVISIONALLY (0)

    BLOCKED (0)

    MUST BE UNDONE (0)

    REMARKS
      2027-03-03 objection (R1): no effect, as it names no listed ground

    """
}

test "--due-by shows silence over any reply that had no effect, until a start after the period" {
  misspelt = objects("03-03", `["unlawfull"]`)
  events = each<List<Event>>(
    [asks("03-01"), questions("03-03", "salary")],
    [asks("03-01"), objects("03-09")],
    [asks("03-01"), urges("03-01"), starts("03-01"), misspelt],
    [asks("03-01"), misspelt, starts("03-08")],
  )
  expect short_report("03-09", "03-16", events).contains("ALLOWED (1)\n  hire Ann Weber")

  started = [asks("03-01"), misspelt, starts("03-09")]
  expect shows_nothing("03-09", "03-16", started, hidden: "1 measure")
  expect shows_nothing("03-09", "03-16", [asks("03-01")], hidden: "1 measure")
}

fn lapse_on(day: Str) -> Text {
  "2027-{day} lapse (hire Ann Weber as Welder, grade E5): in force without permission from this day"
}

test "a hire that ran past its term keeps a lapse, once it has new consent or has ended" {
  renewed = summer_hire([asks("09-01", "R2")])
  expect report_on("09-09", renewed).starts_with("ALLOWED (1)")
  expect report_on("09-09", renewed).contains("in force  since 2027-04-01\n")
  expect remarks_on(each("09-09", "07-01"), renewed) == [lapse_on("07-01")]
  expect remarks_on("09-09", summer_hire([ends("09-01")])) == [lapse_on("07-01")]
  expect remarks_on("09-09", summer_hire([ends("07-01")])) == []
  expect shows_nothing("09-09", "09-16", renewed, hidden: "1 measure")
}

test "urgency that wasn't defended in time leaves a lapse, after that day's other remarks" {
  events = [
    asks("03-01"),
    urges("03-01"),
    starts("03-01"),
    objects("03-03"),
    applies("03-09"),
    step("03-15", "consent", vote()),
  ]
  expect report_on("03-16", events).starts_with("ALLOWED (1)")
  expect remarks_on("03-16", events)
    == ["2027-03-09 application (R1): too late to keep the urgent measure going", lapse_on("03-09")]
}

test "a start that's remarked on gets no lapse too" {
  expect remarks_on("03-16", [starts("03-01")]) == [
    "2027-03-01 start (hire Ann Weber as Welder, grade E5): no permission was on record when it started",
  ]
}
