// The routes that opt a shopper out, for good or for a break, and that lift an opt-out.
import error
import server/http { Request, Response, SignedIn }
import server/verbs { Verbs }
import ../access { Sender }
import ../id { Id }
import ../state { OptOutRefusal, database }

pub fn add_routes(edit router: http.Router<Text>) {
  router.write("PUT /shoppers/:shopper/opt-out", opt_out)
  router.write("DELETE /shoppers/:shopper/opt-out", opt_back_in)
}

// An empty `until` is refused, so that it isn't taken for an opt-out with no end.
data Term { until: Moment? }
Term is http.Query { null_is_none = false }

fn opt_out(caller: SignedIn<Text>, request: Request, shopper: Id, term: Term) -> Response {
  database.write(request, caller, (state, tx) => {
    if state.opt_out_refusal(shopper, term.until, tx.role, tx.now) is some(refusal) {
      fail error_for(refusal)
    }

    tx.allow_when_full()
    state.opt_out(shopper, tx.now, term.until)
    http.empty(204)
  })
}

fn error_for(refusal: OptOutRefusal) -> error.Error {
  match refusal {
    :end_has_passed => error.with_field(error.bad_request("must be later than now"), "until")
    :already_for_good =>
      error.conflict("This shopper has opted out for good.", code: "opted_out_for_good")
    :would_end_sooner => error.forbidden("Only the campaign system can make an opt-out end sooner.")
  }
}

// Consent comes from the campaign system, so a marketer can't do this.
fn opt_back_in(sender: Sender, request: Request, shopper: Id) -> Response {
  database.write(request, sender.caller, (state, _) => {
    state.opt_outs.remove(shopper)
    http.empty(204)
  })
}
