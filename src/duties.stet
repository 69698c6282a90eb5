// Who acts next.
import time { Date }
import ./request { Request }

pub type Actor = employer | council | tribunal

pub table Duty       | actor: Actor | text: Str {
  undo               | :employer    | "undo the measure"
  defend_urgency     | :employer    | "defend the urgent measure at the tribunal"
  supply_information | :employer    | "supply the missing information"
  reply              | :council     | "consent or object"
  apply_or_withdraw  | :employer    | "apply to the tribunal or withdraw the request"
  withdraw           | :employer    | "withdraw the request"
  rule               | :tribunal    | "give a final ruling"
  go_ahead           | :employer    | "go ahead with the measure"
  end                | :employer    | "end the measure"
}

pub data Task { duty: Duty, by: Date? = none }

// What has to happen for a request to move on, with the most pressing task first.
pub fn tasks_for(request: Request, today: Date) -> List<Task> {
  claim if not request.has_consent(today) { not result.is_empty() }

  // Nobody loses by a deadline that they weren't shown.
  claim if request.standing(today) is :awaiting_reply(last_day) {
    request.clock.period?.last_day == last_day and result.has(Task { duty: :reply, by: last_day })
  }

  claim if request.urgency is :challenged(filing)
      and request.is_permitted(today)
      and not request.has_consent(today) {
    result.first() == Task { duty: :defend_urgency, by: filing.last_day }
  }

  var tasks = List<Task>()
  if request.urgency is :challenged(filing)
      and not filing.is_over(today)
      and not request.has_consent(today) {
    tasks.push(Task { duty: :defend_urgency, by: filing.last_day })
  }

  match request.standing(today) {
    :awaiting_information => tasks.push(Task { duty: :supply_information })
    :awaiting_reply(last_day) => tasks.push(Task { duty: :reply, by: last_day })
    :objected(_) => if tasks.is_empty() and not request.is_before_tribunal {
      tasks.push(Task { duty: :apply_or_withdraw })
    }
    :refused(_) => if not request.is_before_tribunal { tasks.push(Task { duty: :withdraw }) }
    :consented(_) | :silent(_) | :replaced(_) => {}
  }

  if request.is_before_tribunal { tasks.push(Task { duty: :rule }) }
  tasks
}
