As of 2027-03-18

ALLOWED (2)
  hire Ann Weber as Welder, grade E5
    request   R1: consent by silence after 2027-03-16
    clock     started 2027-03-09, last day 2027-03-16
    next      employer: go ahead with the measure
  regrade Dee Novak as Buyer, grade E9
    request   R4: the council consented on 2027-03-10
    clock     started 2027-03-08, last day 2027-03-15
    next      employer: go ahead with the measure

ALLOWED PROVISIONALLY (1)
  hire Cem Aydin as Boiler operator, grade E7
    request   R3: the council objected on 2027-03-10 (not advertised)
    clock     started 2027-03-08, last day 2027-03-15
    urgency   challenged, and taken to the tribunal in time
    in force  since 2027-03-08
    next      tribunal: give a final ruling

BLOCKED (1)
  transfer Bo Lind as Night dispatcher, grade E6
    request   R2: waiting for information
    clock     not started, missing: effect on staff
    next      employer: supply the missing information

MUST BE UNDONE (1)
  regrade Dee Novak as Buyer, grade E8
    request   none is open for exactly this measure
    in force  since 2027-03-15
    next      employer: undo the measure at once

REMARKS
  2027-03-15 start (regrade Dee Novak as Buyer, grade E8): no permission was on record when it started
  2027-03-17 objection (R1): no effect, as the reply period was over
