// The routes that take a batch of shoppers' histories.
import server/http { Request, Response }
import server/verbs { Verbs }
import ../access { Sender }
import ../batch { Batch }
import ../dispatch
import ../state { database }

pub fn add_routes(edit router: http.Router<Text>) {
  router.with(http.Options { max_body: 16 << 20, time_limit: 60s }, group => {
    group.write("POST /decisions", decide)
  })
}

fn decide(sender: Sender, request: Request, batch: Batch) -> Response {
  database.write(request, sender.caller, (state, tx) => {
    http.json_of(200, dispatch.commit(edit state, batch, tx.new_id(), tx.now))
  })
}
