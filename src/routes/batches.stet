// The routes that take a batch of shoppers' histories.
import server/http { Request, Response, SignedIn }
import server/jobs
import server/verbs { Verbs }
import ../access { Sender }
import ../batch { Batch }
import ../dispatch
import ../id { Id }
import ../replies
import ../slow_work
import ../state { database }
import ../submission { Submission }
import ../survey { Survey }
import ../trial { Trial }

pub fn add_routes(edit router: http.Router<Text>) {
  // A body is read in one stretch, which `cpu` limits. The slowest takes about 300 ms.
  options = http.Options {
    max_body: 16 << 20,
    memory: slow_work.max_memory,
    cpu: 2s,
    time_limit: 60s,
  }

  router.with(options, group => {
    group.write("POST /decisions", decide)
    group.read("POST /campaigns/:id/trial", try_campaign)
  })

  router.background(
    () => jobs.when_due(
      database,
      state => state.replies.expiries(),
      (state, tx, part) => state.replies.remove(part.0, tx.now),
    )
  )
}

fn decide(sender: Sender, request: Request, batch: Batch) -> Response {
  reply_id = request.header("idempotency-key").map(key => replies.id_of(sender.caller.id, key))
  Submission { sender, request, batch, reply_id }.answer()
}

fn try_campaign(_: SignedIn<Text>, id: Id, batch: Batch) -> Trial {
  now = Clock.now()
  survey = slow_work.read_until_done(state => Survey(state, batch, now, on_trial: id))
  slow_work.search(() => dispatch.run_trial(survey, id, batch))
}
