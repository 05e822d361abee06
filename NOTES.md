# Notes

## Open questions
- **Is there one holdout group, or one for each campaign?** The spec says both "the holdout group"
  and "holdout groups", so there are both. The retailer's group gets no campaign at all. A
  campaign's group never gets that campaign, and gets no lower one in its place, but can still get
  one that outranks it, or any other while outside its audience.
- **Should a purchase after the waiting period spoil a match?** It doesn't: someone who bought on
  the fourth day did buy "nothing within three days". A `within` on the first step keeps old
  matches out.
- **Does `"opted_out": false` undo an opt-out?** It doesn't, since a stale export could then undo
  one. Lifting an opt-out takes a request of its own.
- **Is a selection a contact?** It counts as one at once, since the service isn't told what was
  delivered.
- **How long may contacts be kept?** The spec gives no period, so they're never deleted.

## Rules that must always hold
1. A shopper who opted out is never selected.
2. A shopper in the holdout group is never selected.
3. "Didn't happen" stays unmet until its waiting period has ended.
4. Nobody is contacted more often than the limits allow, even if requests overlap or are retried.
5. Each shopper gets at most one campaign: the one with the highest priority that they may get.
6. A shopper is selected only if their history fits the audience, and the events shown are the ones
   that fit.
7. Selected and excluded counts add up to the number submitted.
