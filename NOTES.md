# Notes

## Open questions
- Is a wait "unbroken so far" if the history has an event that breaks it, but after `as_of`? For now it's
  broken, and the shopper is `no_match`, since no amount of waiting could make that choice a match.

## Rules that must always hold
1. A shopper who opted out is never selected, until that's lifted or their break is over. That holds
   even if a batch was under way when it began, or the server restarts.
2. Nobody in the retailer's holdout group gets any campaign, and nobody in a campaign's group gets that
   campaign.
3. "Didn't happen" stays unmet until its waiting period has ended.
4. Nobody is contacted more often than the limits allow, even if requests overlap or are retried.
5. Each shopper gets at most one campaign: the one with the highest priority that they may get.
6. A shopper is selected only if their history fits the audience, and the events shown are the ones
   that fit.
7. Selected and excluded counts add up to the number submitted.
8. An ordinary batch within the limits is decided, whatever batches came before it and however long the
   server has run, even if it enrolls or settles all of its shoppers. So no row on disk may be large
   (src/replies.stet says why), and no search may keep a read of the store open (src/main.stet).
9. For a day, by the server's clock, a retry gets the first reply. That needn't survive a jump of the
   clock past 25 hours.
10. A shopper is reported as held out of a campaign exactly when they'd have got it but for the holdout
    groups.
11. A campaign's results count each enrolled shopper exactly once, and nobody else, through overlaps,
    retries and crashes. Their group and date never change, and nor does a settled status.
12. Nobody is settled before their window has ended, and only an event in that window converts them.
13. Goals change no decision, and no reply to a batch or a trial.
14. Once a campaign's id has a contact or an enrollment, its goal, or its lack of one, is fixed. That holds
    even if a batch is under way, the campaign is removed, or an earlier version saved the contact.
15. Only the campaign system lifts an opt-out, or makes it end sooner.
16. An opt-out that's for good ends only by the sender's DELETE, even if requests overlap or are repeated.
17. The order in which a step's waits are listed changes no shopper's outcome.

## Other rules
- The first campaign by priority that a shopper matches, and that has room, settles it. If they're in its
  holdout group or the retailer's, they're `held_out` of it, and get no lower one. Otherwise they get it.
- A campaign that has no room for a shopper, under its own limits or the policy's, gives way to the next,
  whether or not they're in a holdout group. If they match some and none has room, they're
  `contact_limit`, with `held_out_of` null.
- A trial counts by those same two rules, `outranked` included.
- A purchase after the waiting period doesn't spoil a match. A `within` on the first step keeps old
  matches out.
- `"opted_out": false` lifts no opt-out. That takes a request of its own.
- A break is an opt-out with an end, `until`, which has to be later than now. It's over at that very
  moment, by the server's clock and not `as_of`. If the clock is set back before its end, it holds again.
- An opt-out with no `until`, or `"opted_out": true` in a batch, is for good, even during a break.
- Opting out again keeps `opted_out_since`, unless the earlier break was over.
- A bad `until` gets its 400 before `opted_out_for_good` or a marketer's 403. None of them stores anything.
- A break's retry under its idempotency key gets the first 204, and changes nothing, even if the shopper
  has since opted out for good.
- A batch is decided by the campaigns, opt-outs, limits and contacts as they stand when it's saved.
- A selection counts as a contact at once, whatever is delivered. Being held out isn't a contact.
- Contacts are never deleted.
- A tie in priority goes to the campaign whose id sorts first.
- The same events can select a shopper again, as soon as the limits allow.
- A limit's period is rolling, and a day is 24 hours. It goes by the server's clock, and not `as_of`.
- A campaign's contacts and holdout group go by its id, so they outlast an edit or a removal.
- Raising a holdout's percentage keeps its members. Different groups are independent.
- If no campaign is chosen, the reason is the first that applies of `opted_out`, `held_out`,
  `contact_limit`, `waiting` and `no_match`.
- A step's events come strictly later than the previous step and its longest wait. A step's waits all
  begin together.
- An event at either end of a wait breaks it, except one at its start that fits the step itself.
- An event after `as_of`, or after now, counts for no step.
- Of several matches, the one that ends latest is shown.
- Ids, actions and attributes are compared exactly, including their case.
- A shopper's or a campaign's id is 1 to 128 ASCII letters, digits or `-_.:@+=`, and doesn't begin
  with a dot. An event's id or action is 1 to 200 bytes.
- A campaign's body may have an `id`, if it's exactly the one in the path. Any other, or a null, gets 400
  with `field` "id", and stores nothing.
- A batch that repeats a shopper, or an event's id in one history, is refused. A refused batch saves
  nothing, not even its opt-outs.
- An idempotency key belongs to its sender. Using it for another request within the day gets 409
  `key_reused`.
- A write with an empty `Idempotency-Key` gets 400 `odd_key`, and saves nothing. A write with no such header
  is carried out each time that it's sent.
- If the clock runs past a key's day and is then set back into it, a retry gets `key_reused`. But if it
  ran past 25 hours, the reply is gone, and the retry is a new batch, within the limits.
- A shopper is enrolled the first time that a saved batch selects them for, or holds them out of, a
  campaign that has a goal when it's saved. Trials, refused batches and retries enroll and settle nobody.
- A window begins just after the enrollment, and includes its end. The first saved batch that has the
  shopper, with an `as_of` at or after that end, settles it, whatever it decides for them.
- Two goals are the same if they have the same action, the same attributes in any order, and periods of
  equal length. GET shows the goal as it was last written.
- A campaign with no goal leaves the field out. A null gets 400 with `field` "goal".
- A campaign that's removed with nobody contacted or enrolled loses its goal, and its results then get 404.
