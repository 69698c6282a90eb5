// A consent that has a last day, and is never extended.
import ../samples { april, ends, july, june, starts }
import ./helpers { report_on, summer_hire }

test "a summer hire is allowed through its last day, and then has to be undone" {
  expect report_on(june(30), summer_hire()) == """
    ALLOWED (1)
      hire Ann Weber as Welder, grade E5
        request   R1: the council consented on 2027-03-03
        clock     started 2027-03-01, last day 2027-03-08
        term      until 2027-06-30
        in force  since 2027-04-01
        next      employer: end the measure by 2027-06-30
    """
  expect report_on(july(1), summer_hire()) == """
    MUST BE UNDONE (1)
      hire Ann Weber as Welder, grade E5
        request   none is open for exactly this measure
        earlier   R1: consent until 2027-06-30
        in force  since 2027-04-01
        next      employer: undo the measure at once
    REMARKS
      2027-07-01 lapse (hire Ann Weber as Welder, grade E5): in force without permission from this day
    """
}

test "a consent that has run out is forgotten unless its measure is in force" {
  unstarted = summer_hire().filter(it => it != starts(april(1)))
  expect report_on(july(1), summer_hire([ends(june(30))])) == ""
  expect report_on(july(1), unstarted) == ""
  expect report_on(july(1), unstarted + [starts(july(1))]) == """
    MUST BE UNDONE (1)
      hire Ann Weber as Welder, grade E5
        request   none is open for exactly this measure
        in force  since 2027-07-01
        next      employer: undo the measure at once
    REMARKS
      2027-07-01 start (hire Ann Weber as Welder, grade E5): no permission was on record when it started
    """
}
