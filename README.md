# Who Gets Which Campaign

This is an HTTP service that picks at most one campaign for each of a retailer's shoppers. It has two
kinds of user.

- **Marketers** store campaigns. Each has an audience, such as "viewed boots twice, then filled a cart,
  and bought nothing within three days". It also has a priority, limits on how often it contacts anyone,
  and a holdout group, which is a share of shoppers who are left alone for comparison.
- **A sender** is the campaign system that delivers the messages. It submits a batch of shoppers'
  histories, and learns which campaign each shopper gets, or why they get none.

The service sends no messages itself. It remembers opt-outs, and counts each selection as a contact. If a
campaign has a goal, it also shows what the campaign gained over its holdout group.

## Running it

Build the server and start it:

```sh
stet build
MARKETER_TOKENS=mia:[REDACTED] SENDER_TOKENS=mailer:[REDACTED] tmp/main
```

Each of those settings is a list of `name:token` pairs, with commas between them. `HOST`, `PORT` and `DATA`
default to 127.0.0.1, 8080 and the folder data/.

In another terminal, store a campaign, try it on one shopper, and then ask for the real decision:

```sh
marketer='Authorization: Bearer [REDACTED]'
sender='Authorization: Bearer [REDACTED]'

curl -X PUT 127.0.0.1:8080/campaigns/boots -H "$marketer" --json '{
  "active": true, "priority": 10, "holdout_percent": 10,
  "limits": [{"contacts": 1, "per": {"days": 7}}],
  "audience": [
    {"action": "view", "attributes": {"category": "boots"}, "times": 2},
    {"action": "cart", "then_no": [{"action": "purchase", "within": {"days": 3}}]}]}'

batch='{"as_of": "2027-01-05T00:00:00Z", "shoppers": [{"id": "ann", "opted_out": false, "events": [
  {"id": "1", "action": "view", "at": "2027-01-01T10:00:00Z", "attributes": {"category": "boots"}},
  {"id": "2", "action": "view", "at": "2027-01-01T10:05:00Z", "attributes": {"category": "boots"}},
  {"id": "3", "action": "cart", "at": "2027-01-01T10:10:00Z"}]}]}'

curl 127.0.0.1:8080/campaigns/boots/trial -H "$marketer" --json "$batch"
curl 127.0.0.1:8080/decisions -H "$sender" -H 'Idempotency-Key: batch-1' --json "$batch"
```

The last reply says that Ann gets `boots`, and shows the events that matched each step of the audience:

```json
{"submitted": 1, "selected": 1,
 "excluded": {"opted_out": 0, "no_match": 0, "waiting": 0, "held_out": 0, "contact_limit": 0},
 "decisions": [{"shopper": "ann", "outcome": "selected", "campaign": "boots", "held_out_of": null, "events": [
   [{"id": "1", "action": "view", "at": "2027-01-01T10:00:00.000Z", "attributes": {"category": "boots"}},
    {"id": "2", "action": "view", "at": "2027-01-01T10:05:00.000Z", "attributes": {"category": "boots"}}],
   [{"id": "3", "action": "cart", "at": "2027-01-01T10:10:00.000Z", "attributes": {}}]]}]}
```

If you send the batch again with another key, Ann is `contact_limit`, since she has had this week's contact.

## Routes

| Route | Who | What it does |
|-|-|-|
| `PUT`, `DELETE /campaigns/:id` | marketer | Stores, replaces or removes a campaign |
| `PUT /policy` | marketer | Sets the `limits` and `holdout_percent` that span all campaigns |
| `GET /campaigns`, `/campaigns/:id`, `/policy` | either | Shows them |
| `POST /campaigns/:id/trial` | either | Counts what would become of a batch, and saves nothing |
| `POST /decisions` | sender | Decides a batch, saves its contacts and opt-outs, and updates the results |
| `GET /campaigns/:id/results` | either | Shows what the campaign gained |
| `GET /campaigns/:id/results/:shopper` | either | Shows a shopper's `group`, `enrolled_at` and `status` |
| `GET /shoppers/:id` | either | Shows a shopper's `opted_out_since`, `opted_out_until` and `contacts` |
| `PUT /shoppers/:id/opt-out` | either | Opts a shopper out, for good or with `?until=` for a break |
| `DELETE /shoppers/:id/opt-out` | sender | Lifts an opt-out, or ends a break early |
| `GET /healthz` | anyone | Says that the server is up |

A list comes in pages, so pass its `next` as `?from=` to get more. An error has an `error` and a `message`,
and a `field` if one is at fault. NOTES.md has the finer rules, such as what an id may contain.

## For marketers

### Campaigns

A campaign needs all five fields in the example, and may have a `goal`. Its `limits` count its own
contacts. The policy's limits count every campaign's, and its holdout group is the retailer's, whose members
get no campaign at all. At first the policy has neither. A period is in `minutes`, `hours` or `days`.

To edit a campaign, GET it, change a field and PUT it back. The body may keep its `id`.

An audience is a list of steps that happened in that order, with anything else in between.

| A step's field | Meaning |
|-|-|
| `action` | The event's action. Only this field is required |
| `attributes` | Texts that the event's attributes have to equal |
| `times` | How many such events it takes, if more than one |
| `within` | How soon they follow the previous step and its waits. On the first step, how recent they are |
| `then_no` | Waits. Each has an `action`, perhaps with `attributes`, that mustn't happen `within` a period of the step's last event |

### Who gets which campaign

The active campaigns are tried from the highest `priority` down, and a tie goes to the id that sorts first.
The first one that a shopper matches, and that has room under its limits and the policy's, decides their
outcome. Limits come before holdout groups, so that the held-out can be compared with the selected.

| Outcome | Meaning |
|-|-|
| `selected` | They get that campaign |
| `held_out` | They're in its holdout group or the retailer's, so they get neither it nor a lower one |
| `contact_limit` | They match some campaigns, but none of those has room |
| `waiting` | They match none, but some choice of their events reaches a step whose waits are all unbroken so far, and not yet over |
| `no_match` | They match none, and aren't waiting |
| `opted_out` | They have opted out, or are on a break |

### Trials

A trial has one campaign compete as if it were active. It counts each shopper once: as `opted_out`, as
`removed` by one of the `conditions`, or as `contact_limit`, `outranked`, `held_out` or `selected`. A shopper
is `outranked` if a better campaign would select them or hold them out first.

A condition's `waiting` says how many of its removed are only waiting. If a step has several waits, those
shoppers count under the first listed wait that's still running for their earliest unbroken choice of events.
The others whom waits stop count under the first wait that, with those listed before it, breaks every choice.

### Results

A goal is written like a wait, as in `"goal": {"action": "purchase", "within": {"days": 7}}`. The first batch
that selects a shopper for the campaign, or holds them out of it, then *enrolls* them in its comparison, dated
by the server's clock. Their group is `contacted` if they're selected, `retailer_held_out` if they're in the
retailer's holdout group, and otherwise `held_out`.

An enrollment's window lasts for the goal's `within`. The shopper is `pending` until they're in a batch whose
`as_of` is at or after the window's end. That batch *settles* them, as `converted` if its history has an event
in the window that fits the goal, and otherwise as `not_converted`. That's final, and happens even if they've
opted out, or the campaign is inactive or removed. Trials, retries and refused batches enroll and settle nobody.

    {"contacted": {"pending": 0, "converted": 1702, "not_converted": 6787},
     "held_out": {"pending": 0, "converted": 105, "not_converted": 897},
     "retailer_held_out": {"pending": 0, "converted": 49, "not_converted": 460},
     "lift_per_10000": 957}

The lift is the share of the settled `contacted` who converted, minus that of the settled `held_out`, times
10,000. It's null until both groups have someone settled. The retailer's group stays out of it, since they
miss every other campaign too. An id with neither a goal nor enrollments gets 404.

## For senders

### Batches

A history's events may come in any order. A batch that repeats a shopper, or an event's id in one history,
is refused. A batch is decided by the campaigns, opt-outs and contacts as they stand when it's saved.

**Always give `as_of`,** which is when the histories were exported. A wait has to be over by that time, and it
can't be in the future. Without it the histories are taken to be complete up to now, so a delayed batch can
end a wait on a history that lacks the purchase.

**Give each batch its own `Idempotency-Key`.** For a day, a retry with that key gets the first reply, and
isn't counted again.

**Submit enrolled shoppers again,** with histories that cover their windows. A shopper who isn't submitted
stays `pending`, and one whose history lacks the purchase is `not_converted` for good.

### Opt-outs and breaks

An opt-out with no `until` is for good, even during a break. So is `"opted_out": true` in a batch, so send
`false` for someone who's only on a break. A `false` lifts nothing. This gives Ann a break:

```sh
curl -X PUT '127.0.0.1:8080/shoppers/ann/opt-out?until=2035-03-01T00:00:00Z' -H "$sender"
```

Ann is `opted_out` until that moment, by the server's clock and not a batch's `as_of`. From then on she's
decided like anyone else, and her `opted_out_since` and `opted_out_until` are null. Write `until` like an
event's `at`, with an offset's `+` as `%2B`. If it's empty, isn't a time or isn't later than now, it gets 400.

- Another `until` moves a break's end, but only the sender can bring it forward. A marketer who tries gets
  403, and nothing changes.
- Only the sender's DELETE lifts an opt-out that's for good. Until then, an `until` from either role gets 409
  `opted_out_for_good`, and nothing changes.
- Opting out again keeps `opted_out_since`, unless the earlier break was over.

## Limits to know about

### Opt-outs and retries

- **A misspelt `until`, or one in the body, makes an opt-out for good.** The request gets 204, so GET the
  shopper to check. To put it right, the sender has to DELETE the opt-out and ask for the break again.
- **A refused batch saves none of its opt-outs.** Mend it and send it again, or use the opt-out route.
- **A retry can name someone who has opted out since,** because it gets the first reply.

### Campaigns and results

- **An audience that can never match is accepted.** One example is a first step `within` 2 days that has a
  wait of 3 days. Run a trial to see whom each condition removes.
- **Measuring a running campaign, or measuring afresh, takes a new id,** whose own limits start afresh. Once
  an id has a contact or an enrollment, a PUT that adds, changes or drops its goal gets 409 `goal_fixed` and
  stores nothing. That outlasts the campaign's removal, as its enrollments do.
- **Someone who's enrolled as `held_out` stays in that group,** even if they're contacted after a holdout is
  lowered. That weakens the comparison.
- **A goal that an earlier version of the service added late can skew its lift.** Those who had been held out
  could still be enrolled, but not those whom a contact had put at a limit. Such goals and results are kept.

### The server's clock

- **A contact or an enrollment that's saved under a fast clock keeps that date, and no route corrects it.**
  The contact counts against a limit until that date and the limit's period have passed, and the enrollment
  stays `pending` until its late window ends.
- **If the clock jumps more than 25 hours ahead, the replies that were kept for retries are lost,** even if
  it's then set back. A retry is then decided as a new batch, within the contact limits.

### Sizes

A batch has up to 10,000 shoppers and 16 MiB, and may use up to 1 GiB of memory. There can be 1,000 campaigns
of 64 KiB, each with 10 limits and 20 steps, and 10 waits to a step. GET adds a campaign's `id` and defaults,
and they count toward the 64 KiB when it's put back. There's no limit on the number of batches or keys, but
each reply takes disk space for 25 hours.

### Slow batches

- **A batch that takes too long gets 503 and saves nothing,** so split it. A batch or a trial has a minute in
  all. Other writes, including opt-outs, wait while a batch is being saved, so saving gets only 10 seconds if
  any are waiting.
- **Frequent edits to campaigns can get a slow batch 503.** An edit to an active campaign or the policy makes
  each batch that's under way start its matching again. A batch that took 16 seconds by itself got 503 when a
  campaign was edited every 10 seconds, and opt-outs waited up to 10 seconds behind it.
- **A long limit slows every batch.** A batch reads all of its shoppers' contacts within the longest limit of
  the policy or of any active campaign. So one "once ever" limit, such as 1 in 100,000 days, has it read every
  contact that they've had, from any campaign. It also reads all of their enrollments.

These times were measured with batches of 10,000 shoppers. None of the runs got 503, and nothing larger has
been measured.

| The run | A batch took |
|-|-|
| 500 batches of new shoppers like Ann, against the example's campaign | 0.1 to 0.3 s, from first to last |
| The same with random ids | 0.2 s at first, and up to 1 s among 5 million shoppers |
| 16 MB against 1,000 campaigns like the example's | 1 to 3 s |
| Shoppers who each have 200 contacts within the longest limit's period | 2 to 3 s |
| The same with 1,000 contacts each | 7 to 8 s, and opt-outs waited up to 4 s |
| The same with 2,000 contacts each | 13 to 15 s, and opt-outs waited up to 7 s |
| Shoppers at a limit of 100 contacts, who each match 1,000 campaigns | 5 to 10 s |
| 100 batches that enroll a million shoppers, and 100 that settle them | Up to 0.7 s |
| Shoppers who are each enrolled for the 300th time | 2 to 3 s |
| Shoppers who are each enrolled for the 600th time | 3 to 4 s |
| Shoppers who each have 300 enrollments to settle at once | 3 to 5 s |
| Shoppers who each have 600 enrollments to settle at once | 6 to 7 s, and opt-outs waited up to 6 s |
| Shoppers who each have 700 enrollments to settle at once | 8 s, and an opt-out waited 7 s |

In the runs of 500, the server used up to 200 MB of memory and 1 GB of disk, and no opt-out waited more than
half a second. Showing results takes under a millisecond, for ten enrolled or a million.

### Upgrading

Back up the data first, since an earlier version may not be able to open it afterward. The first start on old
data may rewrite its files, at about a second for each million contacts. It may also read every contact, at
about 3 seconds for ten million, to learn which campaigns' goals are fixed.

## What's proved and what's tested

Something that's proved has been checked by Stet's prover for every possible input. The proofs cover requests
that run to their end, and they trust the library that stores the data. The numbers in parentheses are those
of the rules in NOTES.md.

### Proved of a batch

These go by the data as it stands when the batch is saved. The claims are in src/promises.stet, and on `commit`
in src/dispatch.stet.

- Nobody is selected who opts out in the batch, or whose saved opt-out still holds (1). A break holds until
  its end, and from that moment the shopper is decided like anyone else.
- Nobody is selected who is in the retailer's holdout group, or the chosen campaign's (2).
- The chosen campaign is active, and its limits and the policy's have room for one more contact (4).
- The history fits the audience: the steps are in order, often enough and in time, and each wait is unbroken
  and over by `as_of`. The events shown make up such a match (3 and 6).
- No match is missed. Of the campaigns that a shopper matches and that have room, they get the one with the
  highest priority, unless they opted out or are held out of it. A tie goes to the first id (5).
- A shopper is reported as held out of a campaign exactly when they don't get it, but would have if every
  holdout were 0%. Anyone who is selected would have got the same campaign (10).
- Each shopper has one decision. Each count is the number of decisions with its outcome, and the counts add up
  to the number submitted (7).
- The batch's opt-outs are saved with no end, replacing any break, and one contact is saved for each
  selection. No other opt-out or contact changes, and nor does a campaign or the policy.
- It enrolls just those whom it selects for, or holds out of, a campaign with a goal, unless they're enrolled
  in it already. Each is in the right group (11).
- It settles just those pending enrollments of its shoppers whose windows have ended by `as_of`. Each is
  `converted` exactly when the history has an event in the window that fits the goal (12).
- Once its key is found to have a reply that's under a day old, its histories aren't matched again (9).

### Proved of trials, opt-outs and results

- A trial counts each shopper once, by the same terms as a batch. If every holdout were 0%, its `held_out`
  would be `selected`, and nobody else would move (10).
- A saved opt-out holds until the end that it's given, or for good if there's none. If an earlier one still
  held, `opted_out_since` stays the same. Saving it changes nothing else.
- The lift follows from the counts, rounded just once, with halves away from zero.
- Goals and enrollments don't change who gets which campaign, who is held out, or a trial's totals (13).

### Proved of every route

These also cover background jobs, and any route that's added later. They're in src/state/rules.stet, apart from
the last, which is in src/main.stet.

- No contact is saved for someone who is then opted out, on a break or held out, and no contact is ever changed
  or removed (1 and 2).
- An opt-out that's for good is never given an end or a new date. It can only be removed (15).
- A reply that's kept for retries isn't changed or removed for a day, by the server's clock (9).
- A new contact is dated now, and overfills no period of the limits that are then in force (4).
- Each of a campaign's counts is the number of shoppers who are enrolled with that group and status (11).
- An enrollment begins as `pending`, dated now, and is never removed. Its group, its date and a settled status
  never change, and nor does its campaign's goal (11 and 14).
- A campaign's id that has a contact never gains, changes or loses a goal (14).
- Histories are never matched in the middle of a request's read of the stored data, where the store's upkeep
  could cut a slow batch short (8).

The first three of those are also checked on every write. The proofs about enrollments start from a server that
has none. The one about a contact and its goal needs the server to know which campaigns have contacts. The code
that finds them in old data is proved to miss none, but it's only tested that the first start runs it.

### Checked on every request, but not proved

- Only the sender lifts an opt-out, or makes it end sooner (15).
- There are at most 1,000 campaigns.
- A batch repeats no shopper, and no event's id in one history.

### Only tested

- Of the sender's requests, only DELETE removes an opt-out (15).
- A request saves the opt-out, campaign, goal or policy that it was sent. GET shows it, and it outlasts a
  restart. The proofs go by what was saved.
- The routes give the proved code the right inputs: the time, the batch's `as_of`, a trial's shoppers, and the
  data that was read and the matches that were found for that very batch. Rules 3, 5, 6, 10 and 12 rely on this.
- A holdout group has about its share of shoppers. It's proved only that 0% is nobody, that 100% is everybody,
  and that raising the percentage keeps the members.
- A step or a wait looks for its own action and attributes. Comparing an event with them is proved.
- A shopper with no match is rightly called `waiting` or `no_match`, in any order of the waits (16), and a
  trial's `removed` and `waiting` go to the right conditions.
- The reply shows the latest match. Finding that match is proved.
- A reply is kept under its request's key, a retry gets it back whole, and it's later erased (9).
- Trials, retries and refused batches save no contact, and enroll and settle nobody.
- A PUT gets `goal_fixed` only if someone is contacted or enrolled, and goals change no other part of a
  reply (13).
- The routes have the JSON, roles and refusals that this page describes, and a batch is decided in time (8).

On rare occasions the store gives up on a read while it merges its files, and the service tries again. That's
tested for a read before the matching. For a read while a batch is being saved, no test covers the second try.

### Running the checks

`stet prove` checks the proofs, and `stet test --scripts` runs the tests. Besides worked examples, the tests do
the following.

- They compare the matching with a model that tries every choice of events (src/audience_model.tests).
- They compare the whole server with a plain model, over random edits, goals, opt-outs, breaks, batches, retries
  and power failures (src/server_model.tests).
- They simulate batches that overlap, crashes, disk failures and a clock that's set back.
- The scripts in test/ send the built server its largest batches and goals, a full batch of shoppers on breaks,
  and an empty idempotency key. They also check that earlier batches don't slow a later one, and that an opt-out
  doesn't wait for a crowd of batches.

The scripts in slow/ try data from earlier versions, a day of 110,000 keys, a million enrollments, and slow
batches that run while the store rewrites its files. Run each by hand, as in
`PROGRAM=$PWD/tmp/main PORT=8090 slow/upgrade.py`.
