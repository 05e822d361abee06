// The routes for what's remembered about one shopper.
import error
import json { Json }
import server/http { Request, Response, SignedIn }
import server/verbs { Verbs }
import ../access { Sender }
import ../id { Id }
import ../state { database }

pub fn add_routes(edit router: http.Router<Text>) {
  router.read("GET /shoppers/:shopper", show)
  router.write("PUT /shoppers/:shopper/opt-out", opt_out)
  router.write("DELETE /shoppers/:shopper/opt-out", opt_back_in)
}

data Position is http.Query { from: Text = "" }
data ContactReply is Json { campaign: Text, at: Moment }

data ShopperReply {
  opted_out_since: Moment?,
  opted_out_until: Moment?,
  contacts: List<ContactReply>,
  next: Text?,
}

ShopperReply is Json { writes_null = true }

fn show(_: SignedIn<Text>, request: Request, shopper: Id, position: Position) -> ShopperReply {
  now = Clock.now()
  database.read(request, state => {
    latest_first = state.contacts.all().under(shopper).reversed()
    page = latest_first.page(position.from, 100, ((_, at, _), sent) => some(ContactReply {
      campaign: sent.campaign,
      at,
    }))

    current = state.opt_out_at(shopper, now)
    ShopperReply {
      opted_out_since: current?.since,
      opted_out_until: current?.until,
      contacts: page.items,
      next: page.next,
    }
  })
}

// An empty `until` is refused, so that it isn't taken for an opt-out with no end.
data Term { until: Moment? }
Term is http.Query { null_is_none = false }

fn opt_out(caller: SignedIn<Text>, request: Request, shopper: Id, term: Term) -> Response {
  database.write(request, caller, (state, tx) => {
    if term.until is some(end) and end <= tx.now {
      fail error.with_field(error.bad_request("must be later than now"), "until")
    }

    if state.opt_outs.get(shopper) is some(saved) and saved.outlasts(term.until) {
      if saved.until is none {
        fail error.conflict("This shopper has opted out for good.", code: "opted_out_for_good")
      }

      // An end that's a moment away would do all that DELETE does.
      if tx.role != access.sender_role {
        fail error.forbidden("Only the campaign system can make an opt-out end sooner.")
      }
    }

    tx.allow_when_full()
    state.opt_out(shopper, tx.now, term.until)
    http.empty(204)
  })
}

// Consent comes from the campaign system, so a marketer can't do this.
fn opt_back_in(sender: Sender, request: Request, shopper: Id) -> Response {
  database.write(request, sender.caller, (state, _) => {
    state.opt_outs.remove(shopper)
    http.empty(204)
  })
}
