// The routes that take a batch of shoppers' histories.
import server/http { Request, Response, SignedIn }
import server/verbs { Verbs }
import ../access { Sender }
import ../batch { Batch }
import ../dispatch
import ../id { Id }
import ../state { database }
import ../trial { Trial }

pub fn add_routes(edit router: http.Router<Text>) {
  router.with(http.Options { max_body: 16 << 20, memory: 1 << 30, time_limit: 60s }, group => {
    group.write("POST /decisions", decide)
    group.read("POST /campaigns/:id/trial", try_campaign)
  })
}

fn decide(sender: Sender, request: Request, batch: Batch) -> Response {
  now = Clock.now()
  plan = database.read(request, state => dispatch.Plan(state, batch, now))
  database.write(request, sender.caller, (state, tx) => {
    http.json_of(200, dispatch.commit(edit state, batch, plan, tx.new_id(), tx.now))
  })
}

fn try_campaign(_: SignedIn<Text>, request: Request, id: Id, batch: Batch) -> Trial {
  now = Clock.now()
  database.read(request, state => dispatch.run_trial(state, id, batch, now))
}
