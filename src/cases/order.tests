// The order in which the report lists measures.
import ../policy { Measure }
import ../samples { asks, hire_ann, march }
import ./helpers { report_on }

test "people are listed in Unicode's order" {
  events = [
    asks(march(1), "R1", Measure { ..hire_ann, person: "Özil" }),
    asks(march(1), "R2", Measure { ..hire_ann, person: "de Wit" }),
    asks(march(1), "R3", Measure { ..hire_ann, person: "Zoe" }),
  ]
  expect report_on(march(2), events).lines().filter(line => not line.starts_with("    ")) == [
    "BLOCKED (3)",
    "  hire Zoe as Welder, grade E5",
    "  hire de Wit as Welder, grade E5",
    "  hire Özil as Welder, grade E5",
  ]
}
