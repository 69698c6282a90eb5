// One request for consent, and what has become of it. Each step returns a remark if it didn't
// have its whole effect.
import time { Date }
import ./clock { ReplyClock }
import ./effects { follows }
import ./journal { Event, Notice, Opposition, Outcome, Resolution }
import ./listing {
  are_all_listed, entries_for, entry_for, matches, mentioned, mentions, names_an_entry,
}
import ./policy { Measure, Name, Policy, Vote }
import ./remark { Remark }
import ./urgency { Urgency }

// The date of the first objection that counted, and the listed grounds of all that did. Each ground
// comes once, in the order first named.
pub data Objection { date: Date, grounds: List<Name> }

// Silence isn't a decision, since it depends on the day that's asked about.
pub type Decision =
  | undecided
  | objected(Objection)
  | consented(Date)
  | replaced(Date)  // The tribunal consented in the council's place.
  | refused(Date)   // The tribunal refused to.

// A request is settled once the council has consented, or the tribunal has finally ruled on
// consent. One that's objected to is decided but not settled, since further grounds still depend on
// its clock.
pub fn Decision.is_settled(self) -> Bool { self is :consented(_) | :replaced(_) | :refused(_) }

pub type Standing =
  | awaiting_information
  | awaiting_reply(last_day: Date)
  | objected(Objection)
  | consented(Date)
  | silent(last_day: Date)
  | replaced(Date)
  | refused(Date)

pub fn Standing.is_consent(self) -> Bool {
  match self {
    :consented(_) | :silent(_) | :replaced(_) => true
    :awaiting_information | :awaiting_reply(_) | :objected(_) | :refused(_) => false
  }
}

pub type Request {
  pub readonly id: Name,
  pub readonly measure: Measure,
  pub readonly until: Date?,  // The last day that it covers, if it has one.
  pub readonly clock: ReplyClock,
  pub readonly decision: Decision = :undecided,
  pub readonly is_before_tribunal: Bool = false,
  pub readonly ruled_on: Date? = none,  // The day of the latest final ruling on consent.
  pub readonly urgency: Urgency = :unclaimed,
}
  // No step changes what was submitted.
  claim every method {
    @id == old @id and @measure == old @measure and @until == old @until
  }
  // Only questions and disclosures move the clock.
  claim every method except [disclose, question] { @clock == old @clock }
  // Once it's settled, no step makes an item missing, or changes a clock that has started.
  claim every method {
    if old @decision is :consented(_) | :replaced(_) | :refused(_) {
      (every item in @clock.missing { (old @clock).missing.has(item) })
        and ((old @clock).period is none or @clock == old @clock)
    }
  }

  // The council's own consent is never lost.
  claim every method {
    if old @decision is :consented(_) { @decision == old @decision }
  }

  // An urgent measure can't sit out an objection, a refusal or a dropped application.
  claim if @decision is :objected(_) { @urgency is not :unchallenged }
  claim if @decision is :refused(_) { @urgency is :struck_down }
  claim if @urgency is :defended {
    @is_before_tribunal or @decision is :consented(_) | :replaced(_)
  }

  // Only a claim makes a measure urgent.
  claim every method except [claim_urgency] {
    if old @urgency is :unclaimed { @urgency is :unclaimed | :struck_down }
  }

  // Only the first challenge sets a deadline, and urgency that's lost stays lost.
  claim every method {
    match old @urgency {
      :unclaimed | :unchallenged => true
      :challenged(_) => @urgency == old @urgency or @urgency is :defended | :struck_down
      :defended => @urgency is :defended | :abandoned | :struck_down
      :abandoned => @urgency is :abandoned | :struck_down
      :struck_down => @urgency is :struck_down
    }
  }

internal fn Request.new(
  policy: Policy,
  date: Date,
  id: Name,
  measure: Measure,
  enclosed: [Name],
  until: Date? = none,
) -> Request {
  claim if succeeds {
    result.id == id and result.measure == measure and result.until == until
  }

  claim if succeeds {
    result.decision is :undecided and result.urgency is :unclaimed
  }

  claim if succeeds { not result.is_before_tribunal and result.ruled_on is none }

  // The clock waits for just what the policy requires of this kind of measure.
  spec procedure = policy.procedure(measure.kind)
  claim if succeeds { result.clock.reply_days == procedure.reply_days }
  claim if succeeds {
    every item: Name {
      result.clock.required.has(item) == procedure.required_information.has(item)
        and result.clock.missing.has(item)
          == (result.clock.required.has(item) and not mentions(enclosed, item))
    }
  }

  claim if succeeds { result.clock.starts_on(policy.calendar, date) }

  supplied = entries_for(policy.procedure(measure.kind).required_information, enclosed)
  clock = ReplyClock.new(policy.procedure(measure.kind), policy.calendar, date, supplied)
  Request { id, measure, until, clock }
}

pub fn Request.standing(self, today: Date) -> Standing {
  claim (result is :silent(_)) == (@decision is :undecided and @clock.has_run_out(today))
  claim result.is_consent() == (result is :silent(_) or @decision is :consented(_) | :replaced(_))

  // A decision is shown as it was made, and a deadline is the clock's own.
  claim match result {
    :objected(objection) => @decision == :objected(objection)
    :consented(date) => @decision == :consented(date)
    :replaced(date) => @decision == :replaced(date)
    :refused(date) => @decision == :refused(date)
    :awaiting_information => @decision is :undecided and not @clock.missing.is_empty()
    :awaiting_reply(last_day) | :silent(last_day) =>
      @decision is :undecided and @clock.period?.last_day == last_day
  }

  match @decision {
    :objected(objection) => :objected(objection)
    :consented(date) => :consented(date)
    :replaced(date) => :replaced(date)
    :refused(date) => :refused(date)
    :undecided => {
      period = @clock.period else return :awaiting_information
      if period.is_over(today) {
        :silent(period.last_day)
      } else {
        :awaiting_reply(period.last_day)
      }
    }
  }
}

pub fn Request.has_consent(self, today: Date) -> Bool { @standing(today).is_consent() }

// The day isn't after the request's term.
pub fn Request.covers(self, today: Date) -> Bool {
  // The last day still belongs to the term.
  claim result != (@until is some(until) and time.days_between(until, today) >= 1)

  if @until is some(until) { today <= until } else { true }
}

// A pending application could still overturn the consent.
pub fn Request.can_be_extended(self, today: Date) -> Bool {
  @has_consent(today) and @until is not none and not @is_before_tribunal
}

// With consent, or provisionally.
pub fn Request.is_permitted(self, today: Date) -> Bool {
  // Nothing permits a measure after the request's last day.
  claim if @until is some(until) and time.days_between(until, today) >= 1 { not result }

  // Against the council's objection, a measure continues only while the tribunal has the case or
  // the employer still has time to bring it. Against the tribunal's refusal, it never does.
  claim if result and @decision is :objected(_) {
    @is_before_tribunal
      or (@urgency is :challenged(filing) and time.days_between(today, filing.last_day) >= 0)
  }

  claim if @decision is :refused(_) { not result }
  spec is_consented = @covers(today) and @has_consent(today)
  claim if @urgency is :unclaimed | :abandoned | :struck_down { result == is_consented }
  claim if @urgency is :challenged(filing) and time.days_between(filing.last_day, today) >= 1 {
    result == is_consented
  }

  // Urgency that hasn't been lost does let the measure continue.
  claim if @urgency is :unchallenged | :defended { result == @covers(today) }
  claim if @urgency is :challenged(filing) and today <= filing.last_day { result == @covers(today) }

  @covers(today) and (@has_consent(today) or @urgency.holds(today))
}

internal fn Request.disclose(edit self, policy: Policy, date: Date, items: [Name]) -> Remark? {
  claim @decision == old @decision
  spec required = policy.procedure((old @measure).kind).required_information
  claim if @decision.is_settled() and (old @clock).period is not none {
    @clock == old @clock
  } else if succeeds {
    @clock.follows_disclosure(old @clock, policy.calendar, date, mentioned(required, items))
  }

  // A disclosure never takes back consent.
  claim if (old self).has_consent(date) { @has_consent(date) }

  supplied = entries_for(policy.procedure(@measure.kind).required_information, items)
  prove supplied.any(item => @clock.required.has(item))
    == mentioned(required, items).any(item => @clock.required.has(item))
  @clock.disclose(policy.calendar, date, supplied, @decision.is_settled())
}

internal fn Request.question(edit self, policy: Policy, date: Date, item: Name) -> Remark? {
  claim @decision == old @decision
  spec required = policy.procedure((old @measure).kind).required_information
  claim if @decision.is_settled() {
    @clock == old @clock
  } else {
    @clock.follows_question_about(old @clock, date, required, item)
  }

  // A question never takes back consent.
  claim if (old self).has_consent(date) { @has_consent(date) }

  asked = entry_for(policy.procedure(@measure.kind).required_information, item)
  @clock.question(date, asked, @decision.is_settled())
}

internal fn Request.object(
  edit self,
  policy: Policy,
  date: Date,
  vote: Vote,
  grounds: [Name],
) -> Remark? {
  spec counts = not (old @clock).has_run_out(date)
    and policy.council_on(date).adopts(vote)
    and names_an_entry(grounds, policy.procedure((old @measure).kind).grounds)
  claim if counts and old @decision is :undecided {
    if succeeds { @decision is :objected(_) }
  } else if counts and old @decision is :objected(before) {
    // A further objection only adds grounds, and is said to have no effect if it has none to add.
    @decision is :objected(after)
      and after.date == before.date
      and @urgency == old @urgency
      and @is_before_tribunal == old @is_before_tribunal
      and succeeds
      and (result is none | some(:partly_unlisted)) == (after.grounds.size > before.grounds.size)
  } else {
    self == old self
  }

  claim if succeeds {
    follows(self, old self, policy, Event {
      date,
      action: :objection(Opposition { request: @id, vote, grounds }),
    })
  }

  // No ground is dropped without a word.
  claim if succeeds and result is none {
    @decision is :objected(objection) and every ground in grounds {
      any shown in objection.grounds { matches(ground, shown) }
    }
  }

  // An objection never takes back consent.
  claim if (old self).has_consent(date) { @has_consent(date) }

  if @clock.has_run_out(date) { return :late }
  if policy.council_on(date).flaw_in(vote) is some(flaw) { return flaw }
  listing = policy.procedure(@measure.kind).grounds
  listed = entries_for(listing, grounds)
  if listed.is_empty() { return :no_listed_ground }
  if @decision.is_settled() { return :already_decided }

  if edit @decision is :objected(objection) {
    added = listed.filter(ground => not objection.grounds.has(ground))
    if added.is_empty() { return :already_decided }
    objection.grounds.append(added)
  } else {
    if @urgency is :unchallenged { @urgency = @challenged_urgency(policy, date) }
    @decision = :objected(Objection { date, grounds: listed })
  }

  // Only an objection that had an effect can count in part, so every other remark comes first.
  if are_all_listed(listing, grounds) { none } else { :partly_unlisted }
}

// The council may consent at any time, which also lifts its own objection.
internal fn Request.consent(edit self, policy: Policy, date: Date, vote: Vote) -> Remark? {
  claim if policy.council_on(date).adopts(vote) {
    @decision is :consented(_)
  } else {
    self == old self
  }

  if policy.council_on(date).flaw_in(vote) is some(flaw) { return flaw }
  if @decision is :consented(_) { return :already_decided }

  @decision = :consented(date)
  none
}

// An objection that already stands challenges the urgency from this day.
internal fn Request.claim_urgency(
  edit self,
  policy: Policy,
  date: Date,
  is_barred: Bool,
) -> Remark? {
  claim @decision == old @decision
  claim if is_barred { self == old self }
  claim if succeeds {
    every reason: Name {
      follows(self, old self, policy, Event {
        date,
        action: :urgency(Notice { request: @id, reason }),
      })
    }
  }

  if @has_consent(date) { return :already_allowed }
  if @urgency is not :unclaimed { return :urgency_settled }
  if is_barred { return :urgency_barred }

  @urgency = if @decision is :objected(_) {
    @challenged_urgency(policy, date)
  } else {
    :unchallenged
  }

  none
}

internal fn Request.dispute(edit self, policy: Policy, date: Date, vote: Vote) -> Remark? {
  claim @decision == old @decision
  claim if policy.council_on(date).adopts(vote)
      and old @urgency is :unchallenged
      and not (old self).has_consent(date) {
    if succeeds { @urgency is :challenged(_) | :defended }
  } else {
    self == old self
  }

  claim if succeeds {
    follows(self, old self, policy, Event {
      date,
      action: :dispute(Resolution { request: @id, vote }),
    })
  }

  if policy.council_on(date).flaw_in(vote) is some(flaw) { return flaw }
  if @has_consent(date) { return :already_allowed }
  if @urgency is not :unchallenged { return :nothing_to_dispute }

  @urgency = @challenged_urgency(policy, date)
  none
}

// An application that's already pending answers a challenge on this date.
fn Request.challenged_urgency(self, policy: Policy, date: Date) -> Urgency {
  if @is_before_tribunal { return :defended }
  :challenged(policy.calendar.period(date, policy.filing_days))
}

// One application asks the tribunal both to replace consent and to confirm any urgency.
internal fn Request.apply_to_tribunal(edit self, date: Date) -> Remark? {
  claim @decision == old @decision
  claim if old @urgency is :challenged(filing) {
    (@urgency is :defended) == (time.days_between(date, filing.last_day) >= 0)
  }

  // Applying never revives a measure.
  claim @is_permitted(date) == (old self).is_permitted(date)

  // Nobody is told that it's too late for a measure that may go on.
  claim if result == :filed_late { not @is_permitted(date) }

  @is_before_tribunal = true
  if @urgency is :challenged(filing) {
    if filing.is_over(date) {
      return if @has_consent(date) { none } else { :filed_late }
    }

    @urgency = :defended
  }

  none
}

internal fn Request.drop_application(edit self) -> Remark? {
  claim @decision == old @decision

  @is_before_tribunal = false
  if @urgency is :defended { @urgency = :abandoned }
  none
}

// A final ruling outweighs an objection, silence and an earlier ruling. One that only denies
// urgency leaves the application for consent pending.
internal fn Request.rule(edit self, date: Date, outcome: Outcome) -> Remark? {
  claim if old @decision is not :consented(_) {
    match outcome {
      :consent_replaced => @has_consent(date)
      :consent_refused => not @is_permitted(date)
      :not_urgent => @is_permitted(date) == (@covers(date) and (old self).has_consent(date))
    }
  }

  if outcome is not :not_urgent {
    @is_before_tribunal = false
    @ruled_on = date
  }

  if @decision is :consented(_) { return :already_decided }

  match outcome {
    :consent_replaced => @decision = :replaced(date)
    :consent_refused => {
      @decision = :refused(date)
      @urgency = :struck_down
    }
    :not_urgent => @urgency = :struck_down
  }

  none
}
