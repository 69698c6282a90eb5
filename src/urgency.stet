// Whether an urgent measure may continue while it has no consent.
import time { Date }
import ./calendar { Period }

pub type Urgency =
  | unclaimed
  | unchallenged
  | challenged(filing: Period)  // The employer has this long to apply to the tribunal.
  | defended                    // It applied in time.
  | abandoned                   // It then dropped its application.
  | struck_down

pub fn Urgency.holds(self, today: Date) -> Bool {
  match self {
    :unchallenged | :defended => true
    :challenged(filing) => not filing.is_over(today)
    :unclaimed | :abandoned | :struck_down => false
  }
}

// The council has challenged it, or the tribunal has ruled it out.
pub fn Urgency.is_contested(self) -> Bool {
  match self {
    :challenged(_) | :defended | :abandoned | :struck_down => true
    :unclaimed | :unchallenged => false
  }
}
