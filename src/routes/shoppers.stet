// The routes for what's remembered about one shopper.
import server/http { Request, Response, SignedIn }
import server/verbs { Verbs }
import ../id { Id }
import ../state { database }

pub fn add_routes(edit router: http.Router<Text>) {
  router.write("PUT /shoppers/:shopper/opt-out", opt_out)
}

fn opt_out(caller: SignedIn<Text>, request: Request, shopper: Id) -> Response {
  database.write(request, caller, (state, tx) => {
    tx.allow_when_full()
    state.opt_out(shopper, tx.now)
    http.empty(204)
  })
}
