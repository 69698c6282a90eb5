{"date": "2027-03-01", "type": "request", "request": "R1", "measure": {"kind": "hire", "person": "Ann Weber", "post": "Welder", "grade": "E5"}, "enclosed": ["applications", "pay", "effect on staff"]}
{"date": "2027-03-04", "type": "question", "request": "R1", "item": "pay"}
{"date": "2027-03-09", "type": "disclosure", "request": "R1", "items": ["pay"]}
{"date": "2027-03-17", "type": "objection", "request": "R1", "vote": {"convened": true, "present": 5, "in_favour": 4}, "grounds": ["not advertised"]}

{"date": "2027-03-02", "type": "request", "request": "R2", "measure": {"kind": "transfer", "person": "Bo Lind", "post": "Night dispatcher", "grade": "E6"}, "enclosed": ["pay"]}

{"date": "2027-03-08", "type": "request", "request": "R3", "measure": {"kind": "hire", "person": "Cem Aydin", "post": "Boiler operator", "grade": "E7"}, "enclosed": ["applications", "pay", "effect on staff"]}
{"date": "2027-03-08", "type": "urgency", "request": "R3", "reason": "the boiler can't run unattended"}
{"date": "2027-03-08", "type": "start", "measure": {"kind": "hire", "person": "Cem Aydin", "post": "Boiler operator", "grade": "E7"}}
{"date": "2027-03-10", "type": "dispute", "request": "R3", "vote": {"convened": true, "present": 7, "in_favour": 5}}
{"date": "2027-03-10", "type": "objection", "request": "R3", "vote": {"convened": true, "present": 7, "in_favour": 5}, "grounds": ["not advertised"]}
{"date": "2027-03-15", "type": "application", "request": "R3"}

{"date": "2027-03-08", "type": "request", "request": "R4", "measure": {"kind": "regrade", "person": "Dee Novak", "post": "Buyer", "grade": "E9"}, "enclosed": ["job description"]}
{"date": "2027-03-10", "type": "consent", "request": "R4", "vote": {"convened": true, "present": 6, "in_favour": 6}}
{"date": "2027-03-15", "type": "start", "measure": {"kind": "regrade", "person": "Dee Novak", "post": "Buyer", "grade": "E8"}}
