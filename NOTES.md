# Notes

## Rules that must always hold
1. A shopper who opted out is never selected, until that's lifted or their break is over. That holds
   even if a batch was under way when it began, or the server restarts.
2. Nobody in the retailer's holdout group gets any campaign, and nobody in a campaign's group gets that
   campaign.
3. "Didn't happen" stays unmet until its waiting period has ended.
4. Nobody is contacted more often than the limits allow, even if requests overlap or are retried.
5. Each shopper gets at most one campaign: the one with the highest priority that they may get.
6. A shopper is selected only if their history fits the audience, and the events shown are the ones
   that fit.
7. Selected and excluded counts add up to the number submitted.
8. An ordinary batch within the limits is decided, whatever batches came before it and however long the
   server has run, even if it enrolls or settles all of its shoppers. So no row on disk may be large
   (src/replies.stet says why), and no search may keep a read of the store open (src/main.stet).
9. For a day, by the server's clock, a retry gets the first reply. That needn't survive a jump of the
   clock past 25 hours.
10. A shopper is reported as held out of a campaign exactly when they'd have got it but for the holdout
    groups.
11. A campaign's results count each enrolled shopper exactly once, and nobody else, through overlaps,
    retries and crashes. Their group and date never change, and nor does a settled status.
12. Nobody is settled before their window has ended, and only an event in that window converts them.
13. No decision, and no reply to a batch or a trial, depends on a goal.
14. Once a campaign's id has a contact or an enrollment, its goal, or its lack of one, is fixed. That holds
    even if a batch is under way, the campaign is removed, or an earlier version saved the contact.
15. Only the sender lifts an opt-out, or makes it end sooner. One that's for good ends only by the sender's
    DELETE, even if requests overlap or are repeated.
16. The order in which a step's waits are listed changes no shopper's outcome.

## Other rules

### Audiences
- A step's events come strictly later than the previous step and its longest wait. A step's waits all
  begin together.
- An event at either end of a wait breaks it, except one at its start that fits the step itself. An event
  after the wait spoils no match.
- An event after `as_of`, or after now, counts for no step, but it still breaks a wait that it falls in.
- Of several matches, the one that ends latest is shown.
- The same events can select a shopper again, as soon as the limits allow.

### Decisions
- If no campaign is chosen, the reason is the first that applies of `opted_out`, `held_out`,
  `contact_limit`, `waiting` and `no_match`. Only `held_out` has a `held_out_of`.
- A selection counts as a contact at once, whatever is delivered. Being held out isn't a contact.
- A limit's period is rolling, and a day is 24 hours. It goes by the server's clock, and not `as_of`.
- A campaign's contacts and holdout group go by its id, so they outlast an edit or a removal.
- Different holdout groups are independent.

### Opt-outs
- If the clock is set back before a break's end, the break holds again.
- A bad `until` gets its 400 before `opted_out_for_good` or a marketer's 403, and stores nothing.

### Idempotency keys
- A key belongs to its sender. Using it for another request within the day gets 409 `key_reused`. So does
  a retry, if the clock has run past the key's day, but not past 25 hours, and is then set back into it.
- A break's retry under its key gets the first 204, and changes nothing, even if the shopper has since
  opted out for good.
- A write with an empty `Idempotency-Key` gets 400 `odd_key`, and saves nothing. A write with no such header
  is carried out each time that it's sent.

### Goals
- A window begins just after the enrollment, and includes its end.
- Two goals are the same if they have the same action, the same attributes in any order, and periods of
  equal length. GET shows the goal as it was last written.
- A campaign that's removed with nobody contacted or enrolled loses its goal.

### Names and fields
- Ids, actions and attributes are compared exactly, including their case.
- A shopper's or a campaign's id is 1 to 128 ASCII letters, digits or `-_.:@+=`, and doesn't begin
  with a dot. An event's id or action is 1 to 200 bytes.
- A campaign with no `goal` leaves the field out. A null `goal` or `id`, or an `id` other than the path's,
  gets 400 with that `field`, and stores nothing.
