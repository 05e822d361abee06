// The routes that take a batch of shoppers' histories.
import error
import json
import semaphore
import tasks
import server/http { Request, Response, SignedIn }
import server/jobs
import server/saved_state { Tx }
import server/verbs { Verbs }
import ../access { Sender }
import ../batch { Batch }
import ../dispatch { Plan }
import ../id { Id }
import ../replies { ReplyId }
import ../slow_work
import ../state { State, database }
import ../survey { Survey }
import ../trial { Trial }

// Batches that were overtaken are revised and saved one at a time, or they'd overtake each other
// again, and an opt-out would wait for all of their searches.
pub locked port Revisions = semaphore.Semaphore

pub fn add_routes(edit router: http.Router<Text>) {
  // A body is read in one stretch, which `cpu` limits. The slowest takes about 300 ms.
  options = http.Options {
    max_body: 16 << 20,
    memory: slow_work.max_memory,
    cpu: 2s,
    time_limit: 60s,
  }

  router.with(options, group => {
    group.write("POST /decisions", decide)
    group.read("POST /campaigns/:id/trial", try_campaign)
  })

  router.background(
    () => jobs.when_due(
      database,
      state => state.replies.expiries(),
      (state, tx, part) => state.replies.remove(part.0, tx.now),
    )
  )
}

fn decide(sender: Sender, request: Request, batch: Batch) -> Response {
  decide_once(sender, request, batch, reply_id(sender, request))
}

// Decides the batch, unless this is a retry. `id` is none if the request has no key.
fn decide_once(sender: Sender, request: Request, batch: Batch, id: ReplyId?) -> Response {
  // The claims on `commit` need a plan that was made for its batch.
  claim before Survey.new(_, surveyed, _, _) { identical(surveyed, batch) }
  claim before Plan.new(_, planned) { identical(planned, batch) }
  claim before Plan.revised(_, _, planned) { identical(planned, batch) }
  claim before dispatch.commit(_, committed, _, _, _, _) { identical(committed, batch) }

  // A search can fail or run out of time, so none stands between a sender and a reply that's owed.
  // Each search needs a survey.
  claim before Survey.new(searched, _, at, _) {
    not (id is some(kept) and searched.replies.is_owed(kept, at))
  }

  plan = plan_with(batch, id, survey => Plan(survey, batch))
  if save(sender, request, batch, id, plan, may_search: false) is some(reply) { return reply }

  // The data has usually overtaken the plan. Revising it outside the change keeps no opt-out
  // waiting. The second try searches if it has to, so that a batch can't be overtaken for ever.
  semaphore.with_permit(Revisions, () => {
    revised = if plan is some(made) {
      plan_with(batch, id, survey => made.revised(survey, batch))
    } else {
      none
    }

    save(sender, request, batch, id, revised, may_search: true) else panic("it may search")
  }) catch tasks.CancelReason(_) {
    fail error.unavailable("a batch ran out of time while others were revised")
  }
}

// Searches from a fresh survey, unless the batch is a retry that's owed its reply.
fn plan_with(batch: Batch, id: ReplyId?, plan: pure fn(Survey) -> Plan fails error.Error) -> Plan? {
  now = Clock.now()
  survey = try slow_work.read_until_done(state => survey_unless_owed(state, batch, id, now))
  slow_work.search(() => plan(survey))
}

// Saves the batch, or gives a retry its first reply. Unless it may search, it returns none if it
// would have to, or if it lost a read.
fn save(
  sender: Sender,
  request: Request,
  batch: Batch,
  id: ReplyId?,
  plan: Plan?,
  may_search: Bool,
) -> Response? {
  database.write(request, sender.caller, (state, tx) => {
    // A retry gets here only if the store has forgotten its key. Either its day has just ended, or
    // the clock was set back into that day.
    if plan is none and not may_search { fail put_off(edit tx) }
    ready = plan
      else Plan(survey_unless_owed(state, batch, id, tx.now) else fail replies.key_reused(), batch)
    report = dispatch.commit(edit state, batch, ready, tx.new_id(), tx.now, may_search) catch _ {
      fail put_off(edit tx)
    }

    body = json.encode(report)
    if id is some(kept) { state.replies.keep(kept, body, tx.now) }

    // The store then remembers the key but not the reply, and fails a retry with already_done.
    tx.mark_response_secret()
    http.json(200, body)
  }) catch e {
    if e.client_code() == "put_off" or (slow_work.is_lost_read(e) and not may_search) {
      return none
    }

    if e.client_code() != "already_done" { fail e }
    kept = id else panic("a retry has a key")
    body = database.read(request, state => state.replies.get(kept)) else fail e
    http.json(200, body).as_repeat()
  }
}

// Failing with this ends a write, and leaves the request free to make another.
fn put_off(edit tx: Tx) -> error.Error {
  tx.rollback()
  error.conflict(code: "put_off")
}

fn survey_unless_owed(state: State, batch: Batch, id: ReplyId?, now: Moment) -> Survey? {
  if id is some(kept) and state.replies.owes(kept, now) { return none }
  Survey(state, batch, now)
}

fn reply_id(sender: Sender, request: Request) -> ReplyId? {
  key = try request.header("idempotency-key")
  replies.id_of(sender.caller.id, key)
}

fn try_campaign(_: SignedIn<Text>, id: Id, batch: Batch) -> Trial {
  now = Clock.now()
  survey = slow_work.read_until_done(state => Survey(state, batch, now, on_trial: id))
  slow_work.search(() => dispatch.run_trial(survey, id, batch))
}
