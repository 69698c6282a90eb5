// What's worth saying about an event: usually why it didn't have the effect that was intended.

pub table Remark     | text: Str {
  late               | "no effect, as the reply period was over"
  not_required       | "no effect, as it isn't about required information"
  not_convened       | "no effect, as the meeting wasn't properly convened"
  no_quorum          | "no effect, as the meeting had no quorum"
  no_majority        | "no effect, as it had no majority of those present"
  no_listed_ground   | "no effect, as it names no listed ground"
  partly_unlisted    | "counts only in part, as it names a ground that isn't listed"
  already_decided    | "no effect, as the request was already decided"
  closed             | "no effect, as the request was closed"
  without_permission | "no permission was on record when it started"
  not_final          | "no effect, as the ruling isn't final"
  late_notice        | "no effect, as the measure had been in force for longer than the notice period"
  already_allowed    | "no effect, as the measure already had consent"
  urgency_settled    | "no effect, as urgency was already claimed or ruled out"
  urgency_barred     | "no effect, as urgency was challenged or ruled out under an earlier request"
  nothing_to_dispute | "no effect, as there was no unchallenged claim of urgency"
  filed_late         | "too late to keep the urgent measure going"
}
