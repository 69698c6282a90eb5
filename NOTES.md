# Notes

## Open questions
SPEC.md is a short brief and names no country's law. Where it's silent, the program follows the
outline of the German procedure, with every period and list left to the secretary. These choices
are the ones that the owner is most likely to want changed.

1. **How often may the council stop the clock?** The program can't judge whether an answer is good
   enough, so every timely question about a required item stops it. An employer who is being
   stalled can apply to the tribunal at any time.
2. **Can the council decide before the information is complete?** Yes. An early objection is
   timely and an early consent counts. Only silence needs the clock.
3. **Does consent that comes later cure a measure that was started too soon?** Yes, from then on.
   The report still says that it was started without permission.
4. **Can a tribunal overrule silence?** Yes. Its final refusal outweighs consent by silence, but
   not the council's own consent.
5. **May an employer who has lost ask again?** Yes, by withdrawing and making a new request, which
   starts from nothing. A fresh claim of urgency can't rescue a measure that has been in force for
   longer than the notice period.

## Rules that must always hold
1. The reply period never starts before the required information is complete.
2. An objection blocks a measure only if it's timely, properly adopted and names a listed ground,
   and such an objection always blocks a request that's still undecided.
3. Silence becomes consent only once the council has had its whole reply period, and never over an
   objection that counted.
4. Consent covers exactly the person, post and grade that were submitted.
5. An urgent measure that the council has challenged continues only if the employer goes to the
   tribunal in time, and only until the tribunal rules against it.
6. A measure that's in force without permission is always listed as one to undo.
7. Nothing is left hanging: until a measure has consent, somebody is named to act next.
