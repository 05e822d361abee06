# Notes

## Open questions
- **Should a held-out shopper who is also at a limit count as `held_out`?** Today they do, while anyone
  else at that limit counts as `contact_limit`. So the held-out include people who couldn't have been
  contacted, which skews the comparison. The alternative is to look at the limits first.
- **Should `as_of` be required?** Without it a history is taken to be complete up to now. If such a batch
  is delayed, or is sent again after a refusal, a wait can end with a purchase missing from it.
- **How many contacts must a shopper be able to have (rule 8)?** A batch reads all of them within the
  longest limit of any active campaign, so one "once ever" limit has it read every one. Going by
  README.md's times, full batches would begin to get 503 at 1,000 to 2,000 contacts a shopper. The
  alternative is an index by campaign, which takes more disk and an upgrade of the data.
- **Must rule 9 hold if the clock jumps a day ahead and is set back?** Today it doesn't (see the last
  rule below). The alternative is to keep replies for longer, each with a hash of its request.

## Rules that must always hold
1. A shopper who opted out is never selected.
2. A shopper in the holdout group is never selected.
3. "Didn't happen" stays unmet until its waiting period has ended.
4. Nobody is contacted more often than the limits allow, even if requests overlap or are retried.
5. Each shopper gets at most one campaign: the one with the highest priority that they may get.
6. A shopper is selected only if their history fits the audience, and the events shown are the ones
   that fit.
7. Selected and excluded counts add up to the number submitted.
8. An ordinary batch within the limits is decided, whatever batches came before it. So no row on disk
   may be large (src/replies.stet says why).
9. For a day, a retry gets the first reply.

## Other rules
- There are two kinds of holdout group. The retailer's gets no campaign at all. A campaign's never
  gets that campaign, and gets no lower one in its place, but can still get one that outranks it, or
  any other while outside its audience.
- A purchase after the waiting period doesn't spoil a match. A `within` on the first step keeps old
  matches out.
- `"opted_out": false` lifts no opt-out. That takes a request of its own.
- A batch is decided by the campaigns, opt-outs and limits as they stand when it's saved.
- A selection counts as a contact at once, whatever is delivered.
- Contacts are never deleted.
- A tie in priority goes to the campaign whose id sorts first.
- A campaign that's at its own limit gives way to the next.
- The same events can select a shopper again, as soon as the limits allow.
- A limit's period is rolling, and a day is 24 hours. It goes by the server's clock, and not `as_of`.
- A campaign's contacts and holdout group go by its id, so they outlast an edit or a removal.
- Raising a holdout's percentage keeps its members. Different groups are independent.
- A shopper is reported as held out only if they match an audience, so that they can be compared with
  those who were contacted.
- If no campaign is chosen, the reason is the first that applies of `opted_out`, `held_out`,
  `contact_limit`, `waiting` and `no_match`.
- A step's events come strictly later than the previous step and its longest wait. A step's waits all
  begin together.
- An event at either end of a wait breaks it, except one at its start that fits the step itself.
- An event after `as_of`, or after now, counts for no step.
- Of several matches, the one that ends latest is shown.
- Ids, actions and attributes are compared exactly, including their case.
- A shopper's or a campaign's id is 1 to 128 ASCII letters, digits or `-_.:@+=`, and doesn't begin
  with a dot. An event's id or action is 1 to 200 bytes.
- A batch that repeats a shopper, or an event's id in one history, is refused. A refused batch saves
  nothing, not even its opt-outs.
- An idempotency key belongs to its sender. Using it for another request within the day gets 409
  `key_reused`. An empty key is no key.
- If the clock runs past a key's day and is then set back into it, a retry gets `key_reused`. But if it
  ran past 25 hours, the reply is gone, and the retry is a new batch, within the limits.
