# Reviews

## 2027-01-07, at c7c74c7 (a second look)

One more bug: a slow batch can be refused long before its minute is up. The two bugs in the review below
are still open, since no code has changed. Everything here was seen on the built server.

### Bug

**A batch whose search takes over 10 seconds can get 504 though it's in time.**

1. Start a server on a new data folder, and store 1,000 active campaigns, with no limits or holdouts and
   this audience:

       [{"action": "view", "times": 2},
        {"action": "view", "then_no": [{"action": "purchase", "within": {"hours": 1}}]},
        {"action": "cart"}]

2. Send a batch of one shopper, with a key.
3. 57 seconds after the server started, send a batch of 10,000 shoppers, with another key. Each has 25
   `view`s, one a day from 2026-12-01, which makes 14 MB. The first has `"opted_out": true`.

The right answer is 200, with 1 `opted_out` and 9,999 `no_match`. The batch is within every limit, README.md
says that it "has a minute in all", and sent again it got that answer in 23 to 30 s.

In four runs out of four, it got this after 13 s, and the opt-out wasn't saved:

    504 {"error": "unsure", "message": "the data on disk couldn't be read in time. The request may have
         been carried out, so check before you try again"}

README.md says that a batch that takes too long "gets 503 and saves nothing". This one wasn't too long, and
its sender is told that the contacts may have been counted. A retry with the same key does work.

It also happened in one of four restarts on existing data, and to five slower batches that weren't timed
to meet it. Each failed about 70 s after its server started. Where the log gave a reason, it included "a
compaction ended it after 10 s". By `stet doc saved_state.Options` the store is rewritten every eight hours,
so it may recur then, but I didn't wait to see that. Twelve such batches later in a busy run were all decided.

### For the owner to decide

These follow the tickets, README.md or NOTES.md, but could hurt a user.

1. **Adding a goal to a running campaign can show a large lift where there's none.** This matters most.
   `boots` had a "once ever" limit and a 10% holdout, and 8,000 shoppers were submitted. A goal was added, and
   they were submitted again with 2,000 new ones. Half of the new ones then bought, whether contacted or not,
   and none of the earlier ones did. So the campaign gained nothing, but `lift_per_10000` was 4198. The earlier
   shoppers who were held out still had room, and were enrolled, while those who were contacted were at their
   limit, and weren't. README.md's three limits on the comparison don't include this one, and the results
   give no warning. Should a goal that's added late need a new campaign id?
2. **A batch that's saved while the clock is fast blocks its shoppers until that date.** With the clock ten
   years ahead for one batch, Cy's contact was dated 2037. Once it was put right she was `contact_limit` under
   a limit of 1 in 7 days, and her enrollment was `pending` from 2037. No route can correct either.
3. **A marketer at work can keep a slow batch from being decided.** Against 700 of the campaigns above, that
   batch took 16 s. With one campaign's priority edited about every 10 s, it got 503 both times, after 44 s
   and 56 s, and opt-outs waited up to 10 s behind it.
4. **A refused batch drops its opt-outs.** One numeric attribute in Bob's history, or an `as_of` from a clock
   that's 0.2 s fast, got 400 for a batch in which Ann opted out. A later batch with `"opted_out": false`
   selected her. The sender has to mend the batch and send it again, or use the opt-out route.
5. **An audience that can never match is accepted.** Take a first step `within` 2 days, with a wait of 3 days.
   A shopper who did that step was `waiting` for two days, and then `no_match`.

### What was tried, and held

- Moving the server's clock, across a key's day, a limit's period, a break's end and a goal's window, and
  ten years each way. Batches and opt-outs were prompt while 20,000 kept replies expired at once.
- Upgrades from 35cb8f7, a91c69f and a858d29, directly and in turn. Campaigns, opt-outs, limits, holdout groups
  and retries all carried over. Each of those versions refuses data that has a break in it.
- Files that couldn't grow, in place of a full disk. Batches got 507 and saved nothing, while opt-outs and
  retries worked, and it recovered by itself. After SIGTERM under 24 full batches, each was counted once.
- Rule 8's ceiling for enrollments, which is higher than README.md estimates. At 600 a shopper, a full batch
  took 4 s. Settling 700 each at once took 8 s, and an opt-out waited 7 s behind it.
- 64 batches of 16 MB at once were all decided, and opt-outs waited up to 10 s. With `STET_MEMORY=2G`, 14 of 32
  got the library's 500 for low memory, and the counts stayed right. Ten million opt-outs took 270 MB.
- Odd keys (quoted, not UTF-8, 9,000 bytes, or used on another route), times from the year 0 to 9999, odd
  attributes, bodies that were cut short, doubled or compressed, bad cursors, and paging large campaigns.

Not tried: a disk that's really full, backups, and a server that has run for hours.

## 2027-01-07, at e9531b7 (after breaks)

Two bugs: a wrong reason for not selecting someone, and a minor refusal.
Everything here was seen on the built server.

### Bugs

**1. With two waits on a step, `waiting` and `no_match` can be the wrong way round.** Store an active
campaign with no limits or holdout, and this audience:

    [{"action": "cart", "then_no": [{"action": "store_visit", "within": {"days": 3}},
                                    {"action": "purchase", "within": {"days": 3}}]}]

Send these shoppers to a batch or a trial, with `as_of` 2027-01-02. All times are 00:00:00Z.

| Shopper | History | Right answer | The batch said | The trial counted |
|-|-|-|-|-|
| Ann | cart 2026-12-01, purchase 2026-12-02, cart 2027-01-01 | `waiting` | `no_match` | `purchase`: `removed` 1, `waiting` 0 |
| Bob | cart 2026-12-31, purchase 2027-01-01 | `no_match` | `waiting` | `store_visit`: `removed` 1, `waiting` 1 |

Both of the waits after Ann's new cart are unbroken, and the same history is `selected` with `as_of`
2027-01-04. NOTES.md puts `waiting` before `no_match`, and README.md says that a trial's `waiting` counts
those who "are still in an unbroken wait". Without her December events she is `waiting`. Bob has already
bought, so no amount of waiting can make him match. Listing the two waits in the other order gives the
right answer for both, though NOTES.md says that a step's waits all begin together. A sender who submits
only the `waiting` again would lose returning customers like Ann.

**2. An empty `Idempotency-Key` is refused, though NOTES.md says "An empty key is no key".**

    curl 127.0.0.1:8080/decisions -H "$sender" -H 'Idempotency-Key;' --json '{"shoppers":[]}'

By that rule this gets 200. It got 400 `odd_key`, "must be sent once, and can't be empty". So did
`PUT /shoppers/ann/opt-out`, which saved nothing, and the next batch selected Ann. The test "an empty key
is no key" in src/routes/batches.tests passes all the same. This is minor, since the caller is told.

### For the owner to decide

All of these are as README.md or NOTES.md describes them, but could hurt a user.

1. **A sender's break silently ends an opt-out that was for good.** The sender gave Ann a break, a marketer
   then opted her out for good, and the sender's first request was repeated, with no key. It got 204. When
   the break ended she was selected, and GET showed no opt-out. Nobody asked to lift hers, and SPEC.md says
   that a shopper who opted out is never selected. Should an `until` leave such an opt-out as it is? This
   matters most, and it's NOTES.md's second open question.
2. **A marketer can't shorten a break,** though the ticket lets either role move the end "sooner or later".
   After `until=2028-03-01T00:00:00Z`, their correction to 2027 got 403. That's the first open question.
3. **A break that's asked for wrongly becomes an opt-out for good.** `?Until=…`, `?untill=…` and a body of
   `{"until": "…"}` each got 204, and saved no end. A marketer can't then put it right. Other routes refuse
   a field in the body that they don't know.
4. **`"opted_out": true` in a batch makes a break permanent.** A sender that reports a shopper on a break
   as opted out loses them for good, with no warning.
5. **A retry can name someone who's now on a break.** A batch selected Ann, her break began, and the retry
   still said `selected`, by rule 9. A sender that lost the first reply would mail her during the break.
6. **A batch with no `as_of` can end a wait on an old history.** A two-day-old export was `waiting` with
   its `as_of`, and `selected` without it.

### What was tried, and held

- About 40 spellings of `until`, including empty, repeated, with offsets, a leap second and the year 10000.
  Breaks with idempotency keys, ids with `+` and `@`, and each kind of route with no token or the wrong role.
- 2,700 short breaks under 22 overlapping full batches, with five kills. No contact fell in a break or went
  over a limit, and each retry matched its first reply and the saved contacts. All 10,000 enrollments then
  settled. Eight copies of one keyed batch at once got one reply.
- Extreme priorities, counts and periods, repeated and unknown JSON fields, 16 MB histories with their
  retries, 1,000 campaigns of 64 KB, and paging through contacts.
- Rule 8's ceiling for contacts. Under a "once ever" limit, a full batch took 7 s at 1,000 contacts a
  shopper and 15 s at 2,000, with no 503. Opt-outs waited up to 4 s and 7 s behind them.
- A second server on the same data is refused, and a linked folder works. With a table file cut in half,
  the server refuses to start. With its journal cut in half, it logs that and starts without the later
  writes, opt-outs included. That's the store's way.

Not tried: moving the server's clock, a full disk, an upgrade, and rule 8's ceiling for enrollments.
