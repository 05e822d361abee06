# Reviews

## 2027-01-07, at e9531b7 (after breaks)

Two bugs: a wrong reason for not selecting someone, and a minor refusal.
Everything here was seen on the built server.

### Bugs

**1. With two waits on a step, `waiting` and `no_match` can be the wrong way round.** Store an active
campaign with no limits or holdout, and this audience:

    [{"action": "cart", "then_no": [{"action": "store_visit", "within": {"days": 3}},
                                    {"action": "purchase", "within": {"days": 3}}]}]

Send these shoppers to a batch or a trial, with `as_of` 2027-01-02. All times are 00:00:00Z.

| Shopper | History | Right answer | The batch said | The trial counted |
|-|-|-|-|-|
| Ann | cart 2026-12-01, purchase 2026-12-02, cart 2027-01-01 | `waiting` | `no_match` | `purchase`: `removed` 1, `waiting` 0 |
| Bob | cart 2026-12-31, purchase 2027-01-01 | `no_match` | `waiting` | `store_visit`: `removed` 1, `waiting` 1 |

Both of the waits after Ann's new cart are unbroken, and the same history is `selected` with `as_of`
2027-01-04. NOTES.md puts `waiting` before `no_match`, and README.md says that a trial's `waiting` counts
those who "are still in an unbroken wait". Without her December events she is `waiting`. Bob has already
bought, so no amount of waiting can make him match. Listing the two waits in the other order gives the
right answer for both, though NOTES.md says that a step's waits all begin together. A sender who submits
only the `waiting` again would lose returning customers like Ann.

**2. An empty `Idempotency-Key` is refused, though NOTES.md says "An empty key is no key".**

    curl 127.0.0.1:8080/decisions -H "$sender" -H 'Idempotency-Key;' --json '{"shoppers":[]}'

By that rule this gets 200. It got 400 `odd_key`, "must be sent once, and can't be empty". So did
`PUT /shoppers/ann/opt-out`, which saved nothing, and the next batch selected Ann. The test "an empty key
is no key" in src/routes/batches.tests passes all the same. This is minor, since the caller is told.

### For the owner to decide

All of these are as README.md or NOTES.md describes them, but could hurt a user.

1. **A sender's break silently ends an opt-out that was for good.** The sender gave Ann a break, a marketer
   then opted her out for good, and the sender's first request was repeated, with no key. It got 204. When
   the break ended she was selected, and GET showed no opt-out. Nobody asked to lift hers, and SPEC.md says
   that a shopper who opted out is never selected. Should an `until` leave such an opt-out as it is? This
   matters most, and it's NOTES.md's second open question.
2. **A marketer can't shorten a break,** though the ticket lets either role move the end "sooner or later".
   After `until=2028-03-01T00:00:00Z`, their correction to 2027 got 403. That's the first open question.
3. **A break that's asked for wrongly becomes an opt-out for good.** `?Until=…`, `?untill=…` and a body of
   `{"until": "…"}` each got 204, and saved no end. A marketer can't then put it right. Other routes refuse
   a field in the body that they don't know.
4. **`"opted_out": true` in a batch makes a break permanent.** A sender that reports a shopper on a break
   as opted out loses them for good, with no warning.
5. **A retry can name someone who's now on a break.** A batch selected Ann, her break began, and the retry
   still said `selected`, by rule 9. A sender that lost the first reply would mail her during the break.
6. **A batch with no `as_of` can end a wait on an old history.** A two-day-old export was `waiting` with
   its `as_of`, and `selected` without it.

### What was tried, and held

- About 40 spellings of `until`, including empty, repeated, with offsets, a leap second and the year 10000.
  Breaks with idempotency keys, ids with `+` and `@`, and each kind of route with no token or the wrong role.
- 2,700 short breaks under 22 overlapping full batches, with five kills. No contact fell in a break or went
  over a limit, and each retry matched its first reply and the saved contacts. All 10,000 enrollments then
  settled. Eight copies of one keyed batch at once got one reply.
- Extreme priorities, counts and periods, repeated and unknown JSON fields, 16 MB histories with their
  retries, 1,000 campaigns of 64 KB, and paging through contacts.
- Rule 8's ceiling for contacts. Under a "once ever" limit, a full batch took 7 s at 1,000 contacts a
  shopper and 15 s at 2,000, with no 503. Opt-outs waited up to 4 s and 7 s behind them.
- A second server on the same data is refused, and a linked folder works. With a table file cut in half,
  the server refuses to start. With its journal cut in half, it logs that and starts without the later
  writes, opt-outs included. That's the store's way.

Not tried: moving the server's clock, a full disk, an upgrade, and rule 8's ceiling for enrollments.
