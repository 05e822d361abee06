// The route that shows what's remembered about one shopper.
import json { Json }
import server/http { Request, SignedIn }
import server/verbs { Verbs }
import ../contact { Contact }
import ../id { Id }
import ../state { database }
import ./paging { Position, page_size }

pub fn add_routes(edit router: http.Router<Text>) { router.read("GET /shoppers/:shopper", show) }

data ShopperReply {
  opted_out_since: Moment?,
  opted_out_until: Moment?,
  contacts: List<Contact>,
  next: Text?,
}

ShopperReply is Json { writes_null = true }

fn show(_: SignedIn<Text>, request: Request, shopper: Id, position: Position) -> ShopperReply {
  now = Clock.now()
  database.read(request, state => {
    latest_first = state.contacts.all().under(shopper).reversed()
    page = latest_first.page(position.from, page_size, (key, row) => some(Contact(key, row)))
    current = state.opt_out_at(shopper, now)
    ShopperReply {
      opted_out_since: current?.since,
      opted_out_until: current?.until,
      contacts: page.items,
      next: page.next,
    }
  })
}
