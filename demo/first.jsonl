{"date": "2027-03-01", "type": "request", "request": "R1", "measure": {"kind": "hire", "person": "Ann Weber", "post": "Welder", "grade": "E5"}, "enclosed": ["applications", "effect on staff"]}
{"date": "2027-03-01", "type": "request", "request": "R2", "measure": {"kind": "regrade", "person": "Bo Lind", "post": "Buyer", "grade": "E9"}, "enclosed": ["job description"]}
{"date": "2027-03-03", "type": "disclosure", "request": "R1", "items": ["pay"]}
{"date": "2027-03-09", "type": "objection", "request": "R1", "vote": {"convened": true, "present": 5, "in_favour": 4}, "grounds": ["not advertised"]}
