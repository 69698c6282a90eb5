import ./samples { carried, day, hire_ann }

const request_line = `
  {"date": "2027-03-01", "type": "request", "request": "R1", "enclosed": ["cv"],
  "measure": {"kind": "hire", "person": "Ann Weber", "post": "Welder", "grade": "E5"}}
  `

test "a line is read as an event" {
  action = Action.request(Submission { request: "R1", measure: hire_ann, enclosed: ["cv"] })
  expect Event.parse(request_line) == Event { date: day(1), action }
  expect action.label() == "request" and action.subject() == "R1"
}

test "a request may have a last day, which has to be a date" {
  line = request_line.replace(`"enclosed"`, `"until": "2027-03-20", "enclosed"`)
  expect Event.parse(line).action is :request(step) and step.until == day(20)
  expect Event.parse(line.replace("03-20", "02-30")) fails json.Error { .. }
}

const vote = `"vote": {"convened": true, "present": 4, "in_favour": 3}`

test "each step on a request is read as itself, and is named as it was written" {
  request: Name = "R7"
  (label, fields, action) = each<(Str, Text, Action)>(
    (
      "disclosure",
      `, "items": ["cv", "pay"]`,
      :disclosure(Disclosure { request, items: ["cv", "pay"] }),
    ),
    ("question", `, "item": "pay"`, :question(Question { request, item: "pay" })),
    (
      "objection",
      ", {vote}, \"grounds\": [\"unlawful\"]",
      :objection(Opposition { request, vote: carried, grounds: ["unlawful"] }),
    ),
    ("consent", ", {vote}", :consent(Resolution { request, vote: carried })),
    ("dispute", ", {vote}", :dispute(Resolution { request, vote: carried })),
    ("urgency", `, "reason": "audit"`, :urgency(Notice { request, reason: "audit" })),
    ("application", "", :application(Reference { request })),
    ("application_dropped", "", :application_dropped(Reference { request })),
    (
      "ruling",
      `, "outcome": "not_urgent", "final": false`,
      :ruling(Ruling { request, outcome: :not_urgent, final: false }),
    ),
    ("withdrawal", "", :withdrawal(Reference { request })),
  )
  line = "\{\"date\": \"2027-03-02\", \"type\": \"{label}\", \"request\": \"R7\"{fields}}"
  expect Event.parse(line) == Event { date: day(2), action }
  expect action.label() == label and action.subject() == "R7"
}

test "a start or an end names a measure" {
  change = Change { measure: hire_ann }
  (label, action) = each<(Str, Action)>(("start", :start(change)), ("end", :end(change)))
  line = request_line.replace(`"request", "request": "R1", "enclosed": ["cv"]`, json.quote(label))
  expect Event.parse(line) == Event { date: day(1), action }
  expect action.label() == label and action.subject() == "hire Ann Weber as Welder, grade E5"
}

test "a ruling has to say whether it's final" {
  line = `{"date": "2027-03-02", "type": "ruling", "request": "R1", "outcome": "consent_replaced"}`
  expect Event.parse(line) fails json.Error { .. }
}

test "fields may come in any order" {
  line = `
    {"vote": {"convened": true, "present": 4, "in_favour": 3}, "request": "R1",
    "type": "consent", "date": "2027-03-02"}
    `
  expect Event.parse(line).action == :consent(Resolution { request: "R1", vote: carried })
}

test "a slip in a line is refused" {
  (right, wrong) = each(
    ("enclosed", "enclosd"),
    ("03-01", "02-30"),
    (`"type": "request"`, `"type": "plea"`),
    (`"Ann Weber"`, `"Ann Weber "`),
    (`, "grade": "E5"`, ""),
    (`"request": "R1"`, `"request": "R1", "request": "R2"`),
  )
  expect Event.parse(request_line.replace(right, wrong)) fails json.Error { .. }
}
