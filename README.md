# Who Gets Which Campaign

An HTTP service that picks at most one campaign for each shopper. Marketers store audiences, such as
"viewed boots twice, then filled a cart, and bought nothing within three days". The campaign system
submits shoppers' histories, and campaigns compete by priority, contact limits and holdout groups.
A campaign with a goal shows what it gained over those who were held out.

## Running it

    stet build
    MARKETER_TOKENS=mia:[REDACTED] SENDER_TOKENS=mailer:[REDACTED] tmp/main

Each of those is a list of `name:token` pairs, with commas between them. A sender is the campaign
system. `HOST`, `PORT` and `DATA` default to 127.0.0.1, 8080 and the folder data/.

Store a campaign, try it, and then ask for decisions:

```sh
marketer='Authorization: Bearer [REDACTED]'
sender='Authorization: Bearer [REDACTED]'

curl -X PUT 127.0.0.1:8080/campaigns/boots -H "$marketer" --json '{
  "active": true, "priority": 10, "holdout_percent": 10,
  "limits": [{"contacts": 1, "per": {"days": 7}}],
  "audience": [
    {"action": "view", "attributes": {"category": "boots"}, "times": 2},
    {"action": "cart", "then_no": [{"action": "purchase", "within": {"days": 3}}]}]}'

batch='{"shoppers": [{"id": "ann", "opted_out": false, "events": [
  {"id": "1", "action": "view", "at": "2027-01-01T10:00:00Z", "attributes": {"category": "boots"}},
  {"id": "2", "action": "view", "at": "2027-01-01T10:05:00Z", "attributes": {"category": "boots"}},
  {"id": "3", "action": "cart", "at": "2027-01-01T10:10:00Z"}]}]}'

curl 127.0.0.1:8080/campaigns/boots/trial -H "$marketer" --json "$batch"
curl 127.0.0.1:8080/decisions -H "$sender" -H 'Idempotency-Key: batch-1' --json "$batch"
```

The last reply is:

    {"submitted": 1, "selected": 1,
     "excluded": {"opted_out": 0, "no_match": 0, "waiting": 0, "held_out": 0, "contact_limit": 0},
     "decisions": [{"shopper": "ann", "outcome": "selected", "campaign": "boots", "held_out_of": null,
                    "events": [[{"id": "1", …}, {"id": "2", …}], [{"id": "3", …}]]}]}

A selection counts as a contact, so send each batch with its own `Idempotency-Key`. For a day, a
retry with that key gets the first reply, and isn't counted again (rule 9 in NOTES.md). That day goes
by the server's clock. If the clock jumps past 25 hours, the reply is lost even if it's then set back,
and a retry is decided as a new batch, within the limits.

## Routes

| Route | Who | What it does |
|-|-|-|
| `PUT`, `DELETE /campaigns/:id` | marketer | Stores, replaces or removes a campaign |
| `PUT /policy` | marketer | Sets the `limits` and `holdout_percent` that span all campaigns. At first there are none |
| `GET /campaigns`, `/campaigns/:id`, `/policy` | either | Shows them |
| `POST /campaigns/:id/trial` | either | Counts what would become of a batch, and saves nothing |
| `POST /decisions` | sender | Decides a batch, saves its contacts and opt-outs, and enrolls and settles its shoppers |
| `GET /campaigns/:id/results` | either | Counts those enrolled, and gives the lift |
| `GET /campaigns/:id/results/:shopper` | either | Shows a shopper's `group`, `enrolled_at` and `status` |
| `GET /shoppers/:id` | either | Shows a shopper's `opted_out_since`, `opted_out_until` and `contacts` |
| `PUT /shoppers/:id/opt-out` | either | Opts a shopper out, for good or with `?until=` for a break |
| `DELETE /shoppers/:id/opt-out` | sender | Lifts an opt-out, or ends a break early |
| `GET /healthz` | anyone | Says that the server is up |

A list comes in pages: pass its `next` as `?from=`. An error has `error` and `message`, and `field`
if one is at fault.

**A campaign** needs all five fields above, and may have a `goal`. The highest `priority` wins. Its
`limits` count its own contacts, and the policy's count every campaign's. A period is in `minutes`,
`hours` or `days`.
To edit one, GET it, change a field and PUT it back. The body's `id` is optional, and has to be exactly
the one in the path.

**Limits come before holdout groups,** so that the held-out can be compared with the selected. The first
campaign by priority that a shopper matches, and that has room under its limits and the policy's,
settles it. If they're in its holdout group or the retailer's, they're `held_out` of it, and otherwise
they get it. If none that they match has room, they're `contact_limit`.

**An audience** is a list of steps that happened in that order, with anything else in between.

| A step's field | Meaning |
|-|-|
| `action` | The event's action. Only this field is required |
| `attributes` | Texts that the event's attributes have to equal |
| `times` | How many such events it takes, if more than one |
| `within` | How soon they follow the previous step and its waits. On the first step, how recent they are |
| `then_no` | Waits. Each has an `action`, perhaps with `attributes`, that mustn't happen `within` a period of the step's last event |

**A batch** may have events in any order. Its `as_of` is when its histories were exported, and a wait
has to be over by that time. It can't be in the future. It's optional, but **senders should always give
it.** Without it the histories are taken to be complete up to now, so a delayed batch can end a wait on
a history that lacks the purchase. A batch that repeats a shopper, or an event's id in one history, is
refused, and a refused batch saves none of its opt-outs.

**A shopper who's stopped by a step's waits** is `waiting` if some choice of events up to that step leaves
all of its waits unbroken so far, and otherwise `no_match`. That's their outcome if no other campaign comes
closer.

**A trial** has the campaign compete as if it were active. It counts each shopper once: as
`opted_out`, as `removed` by one of the `conditions`, or as `contact_limit`, `outranked`, `held_out`
or `selected`. A condition's `waiting` is how many of its removed are `waiting`. They count under the first
listed wait that's still running for their earliest such choice of events. The others whom waits stop count
under the first wait that, with those listed before it, breaks every choice.

## Breaks

    curl -X PUT '127.0.0.1:8080/shoppers/ann/opt-out?until=2027-03-01T00:00:00Z' -H "$sender"

Ann is `opted_out` until that moment, by the server's clock and not a batch's `as_of`. From then on she's
decided like anyone else, and her `opted_out_since` and `opted_out_until` are null. `until` is written
like an event's `at`, with an offset's `+` as `%2B`. If it's empty, isn't a time or isn't later than now,
it gets 400.

- **Another `until` moves a break's end.** Only the sender can bring it forward, since that lifts the
  opt-out early. A marketer who tries gets 403, and nothing changes.
- **An opt-out with no `until` is for good,** even during a break. So is `"opted_out": true` in a batch,
  so senders should send `false` for someone who's only on a break. A `false` lifts no opt-out.
- **Only the sender's DELETE lifts an opt-out that's for good.** Until then, an `until` from either role
  gets 409 `opted_out_for_good`, and nothing changes.

## Results

**A goal** is written like a wait, as in `"goal": {"action": "purchase", "within": {"days": 7}}`. The
first saved batch that selects a shopper for the campaign, or holds them out of it, then enrolls them,
by the server's clock. Their group is `contacted` if they're selected, `retailer_held_out` if they're in
the retailer's holdout group, and otherwise `held_out`.

**An enrollment is `pending`** until its window ends, `within` after its date, and a batch that has the
shopper is saved with an `as_of` at or after that end. They're then `converted` if that batch's history
has an event that fits the goal in the window, and otherwise `not_converted`. That's final, and happens
even if they've opted out, or the campaign is inactive or removed.

    {"contacted": {"pending": 0, "converted": 1702, "not_converted": 6787},
     "held_out": {"pending": 0, "converted": 105, "not_converted": 897},
     "retailer_held_out": {"pending": 0, "converted": 49, "not_converted": 460},
     "lift_per_10000": 957}

**The lift** is the share of the settled `contacted` who converted, minus that of the settled `held_out`,
times 10,000. It's null until both have someone settled. The retailer's group stays out of it, since
they miss every other campaign too. An id with neither a goal nor enrollments gets 404.

The comparison has four limits:
- **Senders must submit enrolled shoppers again,** with histories that cover the window. A shopper who
  isn't submitted stays `pending`, and one whose history lacks the purchase is `not_converted` for good.
- **Someone who's held out stays `held_out`,** even if they're contacted after a holdout is lowered. That
  weakens the comparison.
- **Measuring a running campaign, or measuring afresh, takes a new id,** whose own limits start afresh.
  Once an id has a contact or an enrollment, a PUT that adds, changes or drops its goal gets 409
  `goal_fixed` and stores nothing. That outlasts removal, as enrollments do.
- **A goal that an earlier version added late can skew its lift.** Those who had been held out could still
  be enrolled, but not those whom a contact had put at a limit. Such goals and their results are kept.

## Sizes and times

**Sizes.** A batch has up to 10,000 shoppers and 16 MiB. There can be 1,000 campaigns of 64 KiB, each
with 10 limits and 20 steps, and 10 waits to a step. A batch may use up to 1 GiB of memory. There's no
limit on the number of batches or keys, but each kept reply takes disk space until 25 hours are up.
GET adds a campaign's `id` and defaults, and they count toward the 64 KiB when it's put back.

**Times.** These were measured with full batches, each with its own key.

| The run | A batch took |
|-|-|
| 500 batches of new shoppers like Ann, against the campaign above | 0.1 to 0.3 s, from first to last |
| The same with random ids | 0.2 s at first, and up to 1 s among 5 million shoppers |
| 16 MB against 1,000 campaigns like the one above | 1 to 3 s |
| Shoppers who each have 200 contacts within the longest limit's period | 2 to 3 s |
| Shoppers at a limit of 100 contacts, who each match 1,000 campaigns, in a holdout group or not | 5 to 10 s |
| 100 batches that enroll a million shoppers, and 100 that settle them | Up to 0.7 s |
| Shoppers who are each enrolled for the 300th time | 2 to 3 s |
| Shoppers who each have 300 enrollments to settle at once | 4 to 5 s |

In the runs of 500, the server used up to 200 MB of memory and 1 GB of disk, and no opt-out waited
more than half a second. The first start on data from an earlier version compacts it, at about a
second for each million contacts. It also reads every contact, at about 3 seconds for ten million, to see
whose goals are fixed. An earlier version can't open this one's data, so back up first.
Results take under a millisecond, for ten enrolled or a million.

**A batch that takes too long** gets 503 and saves nothing, so split it. It has a minute in all, and so does
a trial. Each first reads the campaigns, and its shoppers' opt-outs and contacts, and starts that again if
the store gives up on it. It then searches with no read open, so the store's upkeep can't end it. Other
writes wait for its last step, which gets only 10 seconds if any are waiting. That step reads the
shoppers' contacts again, saves the new ones, and enrolls and settles. If the store gives up on a read
during that step, as it rarely does while merging its files, the step gets one more try.

**Rule 8 has a ceiling.** There's no index by campaign, so a batch reads all of its shoppers' contacts
within the longest limit of the policy or of any active campaign. One "once ever" limit, such as 1 in
100,000 days, has every contact read, whichever campaign made it. We estimate that full batches begin to
get 503 at 1,000 to 2,000 such contacts a shopper, or from about 600 if they're at a limit and each
match 1,000 campaigns. Those figures aren't measured. They assume that the time grows in proportion
from the table's rows for 200 and 100 contacts.

A batch also reads every enrollment that its shoppers have ever had. In proportion from the rows for 300,
we estimate that full batches begin to get 503 at about 1,200 a shopper, or if each has about 600 to
settle at once. A shopper gains at most one in a batch, and one for each campaign id.

If a marketer's change, another batch, a lapsed limit, a lifted opt-out or a break's end overtakes a
batch's decisions, those shoppers are searched again. Such batches take turns, and other writes don't
wait for that search. Only if a batch is overtaken a second time does its last step search too.

## What's proved and what's tested

The rules are numbered as in NOTES.md. Proofs are about calls that return, and they trust the store.

**Proved of a batch,** by the data as it stands when the batch is saved (src/promises.stet and
`dispatch.commit`):
- Nobody is selected who opts out in the batch, or whose saved opt-out still holds (rule 1). A break holds
  until its end, and from that moment the shopper is decided like anyone else.
- Nobody is selected who is in the retailer's holdout group, or the chosen campaign's (2).
- The chosen campaign is active, and its limits and the policy's have room for one more contact (4).
- The history fits the audience: the steps are in order, often enough and in time, and each wait is
  unbroken and over by `as_of`. The events shown make up such a match (3 and 6).
- No match is missed. Of the campaigns that a shopper matches and that have room, they get the one with
  the highest priority, unless they opted out or are held out of it. A tie goes to the first id (5).
- A shopper is reported as held out of a campaign exactly when they don't get it, but would have if
  every holdout were 0%. Anyone who is selected would have got the same campaign (10).
- Each shopper has one line. Each count is the number of lines with its outcome, and they add up to
  the number submitted (7).
- The batch's opt-outs are saved with no end, replacing any break, and one contact is saved for each
  selection. No other opt-out or contact changes, and nor does a campaign or the policy.
- It enrolls just those whom it selects for, or holds out of, a campaign with a goal, unless they're
  enrolled in it already. Each is in the right group (11).
- It settles just those pending enrollments of its shoppers whose windows have ended by `as_of`. Each is
  `converted` exactly when the history has an event in the window that fits the goal (12).
- If its key already has a reply that's under a day old, the first search of its histories is skipped (9).

A retry gets the first reply, so it can name someone who has opted out since.

**Proved of a trial:** each shopper is counted once, by those same terms, as `opted_out`, `removed`,
`contact_limit`, `outranked`, `held_out` or `selected`. If every holdout were 0%, the `held_out` would
be `selected`, and nobody else would move (10).

**Proved of saving an opt-out:** it holds until the end that it's given, or for good if there's none.
If an earlier one still held, `opted_out_since` stays the same. Nothing else changes.

**Proved of results:** the lift follows from the counts, rounded just once, with halves away from zero.
Goals and enrollments don't change who gets which campaign, who is held out, or a trial's totals (13).

**Proved of every route and job,** including any that's added later (`State.rules` in src/state/rules.stet):
- No contact is saved for someone who is then opted out, on a break or held out, and none is changed or
  removed.
- An opt-out that's for good is never given an end or a new date. It can only be removed (15).
- A new contact is dated now, and overfills no period of the limits that are then in force.
- A kept reply isn't changed or removed for a day, by the server's clock (9).
- Each of a campaign's counts is the number of shoppers who are enrolled with that group and status (11).
- An enrollment begins as `pending`, dated now, and is never removed. Its group, its date and a settled
  status never change, and nor does its campaign's goal (11 and 14).
- A campaign's id that has a contact never gains, changes or loses a goal (14).
- No history is searched during a read of the store (8). The rule for that is in src/main.stet.

The first, second and fourth of those are also checked on every write. The proofs about enrollments start
from a server that has none, as a new or an upgraded one does. The one about a contact and its goal starts
from a server that has noted which campaigns its contacts are from. That noting is proved to miss none, but
it's only tested that the first start does it.

**Only checked at run time:** only the campaign system lifts an opt-out or makes it end sooner (15), there
are at most 1,000 campaigns, and a batch repeats no shopper, nor an event's id in one history.

**Where the proofs stop.** All of this is only tested:
- That of the sender's requests, only DELETE removes an opt-out (15).
- That a request saves what it was sent: an opt-out and its end, a campaign and its goal, or the policy.
  That GET shows it, and that it outlasts a restart. The proofs go by what was saved.
- That the routes give the proved code the right inputs: the time, the batch's `as_of`, a trial's
  shoppers, and the data that was read and the matches that were found for that very batch. Rules 3,
  5, 6, 10 and 12 rely on this.
- Which ids fall in a holdout group, and so how large it is. It's proved only that 0% is nobody, 100% is
  everybody, and raising the percentage keeps the members.
- That a step or a wait looks for its own action and attributes. Comparing an event with them is proved.
- Whether a shopper with no match is `waiting` or `no_match`, in any order of the waits (16), and each
  condition's `removed` and `waiting` in a trial.
- That the reply shows the latest match, though the search is proved to find it.
- That a reply is kept in the first place, under the request's key, that a retry gets it back whole, and
  that it's erased (9).
- That trials, retries and refused batches save no contact, and enroll and settle nobody.
- That a PUT gets `goal_fixed` only if someone is contacted or enrolled, and that goals change no other
  part of a reply (13).
- The routes' JSON, roles and refusals, and that a batch is decided in time (8).

The last step's second try after a lost read was checked by hand. Telling that failure from others is
tested, and so is starting the first read again.

**The tests** have examples, and also:
- Compare the search with a model that tries every choice of events (src/audience_model.tests).
- Compare the whole server with a plain model, over random edits, goals, opt-outs, breaks, batches,
  retries and power failures (src/server_model.tests).
- Simulate batches that overlap, crashes, disk failures and a clock that's set back.
- Send the built program the largest batches and goals (test/largest.py and test/largest_goals.py), and a
  full batch of shoppers on breaks (test/breaks.py).
- Check that a full batch is decided about as quickly whatever came before it (test/night.py and
  test/any_night.py).
- Check that an opt-out doesn't wait for a crowd of batches to be searched again (test/crowd.py).
- Send the built program an empty idempotency key (test/empty_key.py).
- Try data from earlier versions, a day of 110,000 keys, a million enrollments, and slow batches and trials
  that meet a compaction. These scripts are in slow/, and are run by hand, as in
  `PROGRAM=$PWD/tmp/main PORT=8090 slow/upgrade.py`.
