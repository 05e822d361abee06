// The routes for what's remembered about one shopper.
import json { Json }
import server/http { Request, Response, SignedIn }
import server/verbs { Verbs }
import ../access { Sender }
import ../id { Id }
import ../state { database }

pub fn add_routes(edit router: http.Router<Text>) {
  router.read("GET /shoppers/:shopper", show)
  router.write("PUT /shoppers/:shopper/opt-out", opt_out)
  router.write("DELETE /shoppers/:shopper/opt-out", opt_back_in)
}

data Position is http.Query { from: Text = "" }
data ContactReply is Json { campaign: Text, at: Moment }
data ShopperReply { opted_out_since: Moment?, contacts: List<ContactReply>, next: Text? }
ShopperReply is Json { writes_null = true }

fn show(_: SignedIn<Text>, request: Request, shopper: Id, position: Position) -> ShopperReply {
  database.read(request, state => {
    latest_first = state.contacts.all().under(shopper).reversed()
    page = latest_first.page(position.from, 100, ((_, at, _), sent) => some(ContactReply {
      campaign: sent.campaign,
      at,
    }))

    ShopperReply {
      opted_out_since: state.opt_outs.get(shopper)?.since,
      contacts: page.items,
      next: page.next,
    }
  })
}

fn opt_out(caller: SignedIn<Text>, request: Request, shopper: Id) -> Response {
  database.write(request, caller, (state, tx) => {
    tx.allow_when_full()
    state.opt_out(shopper, tx.now)
    http.empty(204)
  })
}

// Consent comes from the campaign system, so a marketer can't do this.
fn opt_back_in(sender: Sender, request: Request, shopper: Id) -> Response {
  database.write(request, sender.caller, (state, _) => {
    state.opt_outs.remove(shopper)
    http.empty(204)
  })
}
