import ./samples { carried, day, hire_ann }

const request_line = `
  {"date": "2027-03-01", "type": "request", "request": "R1", "enclosed": ["cv"],
  "measure": {"kind": "hire", "person": "Ann", "post": "Welder", "grade": "E5"}}
  `

test "a line is read as an event" {
  action = Action.request(Submission { request: "R1", measure: hire_ann, enclosed: ["cv"] })
  expect Event.parse(request_line) == Event { date: day(1), action }
}

test "fields may come in any order" {
  line = `
    {"vote": {"convened": true, "present": 5, "in_favour": 3}, "request": "R1",
    "type": "consent", "date": "2027-03-02"}
    `
  expect Event.parse(line).action == :consent(Resolution { request: "R1", vote: carried })
}

test "a slip in a line is refused" {
  (right, wrong) = each(
    ("enclosed", "enclosd"),
    ("03-01", "02-30"),
    (`"type": "request"`, `"type": "plea"`),
    (`"Ann"`, `"Ann "`),
    (`, "grade": "E5"`, ""),
    (`"request": "R1"`, `"request": "R1", "request": "R2"`),
  )
  expect Event.parse(request_line.replace(right, wrong)) fails json.Error { .. }
}
