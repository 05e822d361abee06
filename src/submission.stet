// A batch's path from its request to its reply.
//
// It surveys the data, searches the histories to make a plan, and then saves that plan in a write.
// Other writes wait only for that last part. If the data has overtaken the plan by then, the plan
// is revised, and saved in a second write. A retry skips all of this, and gets its first reply.
import error
import json
import semaphore
import tasks
import server/http { Request, Response }
import server/saved_state { Tx }
import ./access { Sender }
import ./batch { Batch }
import ./dispatch { Overtaken, Plan }
import ./replies { ReplyId }
import ./slow_work { is_lost_read }
import ./state { State, database }
import ./survey { Survey }

// Batches that were overtaken are revised and saved one at a time, or they'd overtake each other
// again, and an opt-out would wait for all of their searches.
pub locked port Revisions = semaphore.Semaphore

pub data Submission {
  sender: read Sender,
  request: read Request,
  batch: read Batch,
  reply_id: ReplyId?,  // none if the request has no idempotency key
}

// The request's key has a reply that's under a day old.
data IsRetry {}

// That day ended while the retry was under way, so it's a new batch after all.
data DayIsOver {}

pub fn Submission.answer(self) -> Response {
  // The claims on `commit` need a plan that was made for its batch.
  claim before Survey.new(_, surveyed, _, _) { identical(surveyed, @batch) }
  claim before Plan.new(_, planned) { identical(planned, @batch) }
  claim before Plan.revised(_, _, planned) { identical(planned, @batch) }
  claim before dispatch.commit(_, committed, _, _, _, _) { identical(committed, @batch) }

  // A search can fail or run out of time, so none stands between a sender and a reply that's owed.
  // Each search needs a survey.
  claim before Survey.new(searched, _, at, _) {
    not (@reply_id is some(kept) and searched.replies.is_owed(kept, at))
  }

  loop {
    return @decide() catch IsRetry(_) {
      @answer_retry() catch DayIsOver(_) { continue }
    }
  }
}

fn Submission.decide(self) -> Response {
  survey = @survey()
  plan = slow_work.search(() => Plan(survey, @batch))
  @save(plan, may_search: false) catch e {
    match e {
      Overtaken(_) => {}
      error.Error(failure) => if not is_lost_read(failure) { fail failure }
    }

    @revise_and_save(plan)
  }
}

// The second and last try, after the plan was overtaken or its write lost a read. The plan is
// revised outside the write, where that keeps no opt-out waiting. If it's overtaken yet again, the
// write itself searches, so that this can't go on for ever.
fn Submission.revise_and_save(self, plan: Plan) -> Response {
  semaphore.with_permit(Revisions, () => {
    survey = @survey()
    revised = slow_work.search(() => plan.revised(survey, @batch))
    @save(revised, may_search: true) catch Overtaken(_) { panic("this write may search") }
  }) catch tasks.CancelReason(_) {
    fail error.unavailable("a batch ran out of time while others were revised")
  }
}

// Fails with IsRetry if there's no need for a search.
fn Submission.survey(self) -> Survey {
  now = Clock.now()
  slow_work.read_until_done(state => {
    if @is_retry(state, now) { fail IsRetry {} }
    Survey(state, @batch, now)
  })
}

fn Submission.is_retry(self, state: State, now: Moment) -> Bool {
  @reply_id is some(id) and state.replies.owes(id, now)
}

// Saves the batch and its reply. If that would take a search, and it may not search, it saves
// nothing and fails with Overtaken.
fn Submission.save(self, plan: Plan, may_search: Bool) -> Response {
  response = database.write(@request, @sender.caller, (state, tx) => {
    batch_id = tx.new_id()
    report = dispatch.commit(
      edit state,
      @batch,
      plan,
      batch_id,
      tx.now,
      may_search,
    ) catch Overtaken(_) {
      return withdraw(edit tx)
    }

    body = json.encode(report)
    if @reply_id is some(id) { state.replies.keep(id, body, tx.now) }

    // The store then remembers the key but not the reply, and fails a retry with already_done.
    tx.mark_response_secret()
    http.json(200, body)
  }) catch e {
    @first_reply_if_done(e)
  }

  if was_withdrawn(response) { fail Overtaken {} }
  response
}

// Like a batch, a retry gets a second try if its write loses a read.
fn Submission.answer_retry(self) -> Response {
  @check_key() catch error.Error(e) {
    if not is_lost_read(e) { fail e }
    @check_key()
  }
}

// Only a write has the store check that this is the same request as the first with its key.
fn Submission.check_key(self) -> Response {
  response = database.write(@request, @sender.caller, (state, tx) => {
    // This runs only if the store has forgotten the key. Either its day has just ended, or the
    // clock was set back into that day.
    if @is_retry(state, tx.now) { fail replies.key_reused() }
    withdraw(edit tx)
  }) catch e {
    @first_reply_if_done(e)
  }

  if was_withdrawn(response) { fail DayIsOver {} }
  response
}

// If the store refused a write because this request was already carried out, this gives the reply
// that it got then. Any other failure is passed on.
fn Submission.first_reply_if_done(self, failure: error.Error) -> Response {
  if failure.client_code() != "already_done" { fail failure }
  id = @reply_id else panic("a retry has a key")
  body = database.read(@request, state => state.replies.get(id)) else fail failure
  http.json(200, body).as_repeat()
}

// Ends a write with nothing saved. The store lets a request write again only after a rollback and a
// 4xx, so this response stands in for one, and is never sent.
fn withdraw(edit tx: Tx) -> Response {
  tx.rollback()
  http.empty(withdrawn_status)
}

const withdrawn_status = 409

// A real refusal is a failure, and so never comes back from a write as a response.
fn was_withdrawn(response: Response) -> Bool { response.status == withdrawn_status }
