// The routes that take a batch of shoppers' histories.
import error
import json
import semaphore
import tasks
import server/http { Request, Response, SignedIn }
import server/jobs
import server/saved_state { Tx }
import server/verbs { Verbs }
import ../access { Sender }
import ../batch { Batch }
import ../dispatch { Plan }
import ../id { Id }
import ../replies { ReplyId }
import ../state { State, database }
import ../trial { Trial }

// Batches that were overtaken are revised and saved one at a time, or they'd overtake each other
// again, and an opt-out would wait for all of their searches.
pub locked port Revisions = semaphore.Semaphore

pub fn add_routes(edit router: http.Router<Text>) {
  // A body is read in one stretch, which `cpu` limits. The slowest takes about 300 ms.
  options = http.Options { max_body: 16 << 20, memory: 1 << 30, cpu: 2s, time_limit: 60s }
  router.with(options, group => {
    group.write("POST /decisions", decide)
    group.read("POST /campaigns/:id/trial", try_campaign)
  })

  router.background(
    () => jobs.when_due(
      database,
      state => state.replies.expiries(),
      (state, tx, part) => state.replies.remove(part.0, tx.now),
    )
  )
}

fn decide(sender: Sender, request: Request, batch: Batch) -> Response {
  decide_once(sender, request, batch, reply_id(sender, request))
}

// Decides the batch, unless this is a retry. `id` is none if the request has no key.
fn decide_once(sender: Sender, request: Request, batch: Batch, id: ReplyId?) -> Response {
  // The claims on `commit` need a plan that was made for its batch.
  claim before Plan.new(_, planned, _) { identical(planned, batch) }
  claim before Plan.revised(_, _, planned, _) { identical(planned, batch) }
  claim before dispatch.commit(_, committed, _, _, _, _) { identical(committed, batch) }

  // A search can fail or run out of time, so none stands between a sender and a reply that's owed.
  claim before Plan.new(searched, _, at) {
    not (id is some(kept) and searched.replies.is_owed(kept, at))
  }

  now = Clock.now()
  plan = database.read(request, state => plan_unless_owed(state, batch, id, now))
  if save(sender, request, batch, id, plan, may_search: false) is some(reply) { return reply }

  // The data has usually overtaken the plan. Revising it outside the change keeps no opt-out
  // waiting. The second try searches if it has to, so that a batch can't be overtaken for ever.
  semaphore.with_permit(Revisions, () => {
    later = Clock.now()
    revised = database.read(request, state => plan.map(made => made.revised(state, batch, later)))
    save(sender, request, batch, id, revised, may_search: true) else panic("it may search")
  }) catch tasks.CancelReason(_) {
    fail error.unavailable("a batch ran out of time while others were revised")
  }
}

// Saves the batch, or gives a retry its first reply. Unless it may search, it returns none if it
// would have to, or if it lost a read.
fn save(
  sender: Sender,
  request: Request,
  batch: Batch,
  id: ReplyId?,
  plan: Plan?,
  may_search: Bool,
) -> Response? {
  database.write(request, sender.caller, (state, tx) => {
    // A retry gets here only if the store has forgotten its key. Either its day has just ended, or
    // the clock was set back into that day.
    if plan is none and not may_search { fail put_off(edit tx) }
    ready = plan else plan_unless_owed(state, batch, id, tx.now) else fail replies.key_reused()
    report = dispatch.commit(edit state, batch, ready, tx.new_id(), tx.now, may_search) catch _ {
      fail put_off(edit tx)
    }

    body = json.encode(report)
    if id is some(kept) { state.replies.keep(kept, body, tx.now) }

    // The store then remembers the key but not the reply, and fails a retry with already_done.
    tx.mark_response_secret()
    http.json(200, body)
  }) catch e {
    if e.client_code() == "put_off" or (is_lost_read(e) and not may_search) { return none }
    if e.client_code() != "already_done" { fail e }
    kept = id else panic("a retry has a key")
    body = database.read(request, state => state.replies.get(kept)) else fail e
    http.json(200, body).as_repeat()
  }
}

// After a large merge of its files, the store drops the old ones from under a change that goes a
// second without reading. That's worth another try, unlike a change that took too long, and only
// the reason tells them apart.
fn is_lost_read(e: error.Error) -> Bool {
  e.had_no_effect() and "{e.reason}".starts_with("saved rows weren't read in time")
}

// Failing with this ends a write, and leaves the request free to make another.
fn put_off(edit tx: Tx) -> error.Error {
  tx.rollback()
  error.conflict(code: "put_off")
}

fn plan_unless_owed(state: State, batch: Batch, id: ReplyId?, now: Moment) -> Plan? {
  if id is some(kept) and state.replies.owes(kept, now) { return none }
  Plan(state, batch, now)
}

fn reply_id(sender: Sender, request: Request) -> ReplyId? {
  key = try request.header("idempotency-key")
  replies.id_of(sender.caller.id, key)
}

fn try_campaign(_: SignedIn<Text>, request: Request, id: Id, batch: Batch) -> Trial {
  now = Clock.now()
  database.read(request, state => dispatch.run_trial(state, id, batch, now))
}
