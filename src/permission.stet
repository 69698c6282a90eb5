// Whether a measure may be in force on a day. All of the running code asks here.
import time { Date }
import ./finding { EarlierConsent }
import ./request { Request }

// `is_provisional` says that it rests on urgency alone. `until` is the last day of the open request
// if that permits the measure, and otherwise of the earlier consent.
internal data Permission { is_provisional: Bool, until: Date? }

// What a measure's open request and its earlier consent give it, or none if it has no permission.
// It's inline, so that a caller who only asks whether there is any pays for no more.
internal inline fn permission_on(
  date: Date,
  request: read Request?,
  earlier: read EarlierConsent?,
) -> Permission? {
  earlier_lasts = earlier is some(consent) and consent.lasts(date)
  if request is some(open) and open.is_permitted(date) {
    has_consent = earlier_lasts or open.has_consent(date)
    return Permission { is_provisional: not has_consent, until: open.until }
  }

  if earlier_lasts { Permission { is_provisional: false, until: earlier?.until } } else { none }
}
