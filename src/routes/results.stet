// The routes that show what a campaign gained over its holdout group.
import error
import format
import json { Json }
import server/http { Request, SignedIn }
import server/verbs { Verbs }
import ../enrollment { Enrollment, Tally }
import ../id { Id }
import ../state { database }

pub fn add_routes(edit router: http.Router<Text>) {
  router.read("GET /campaigns/:id/results", show)
  router.read("GET /campaigns/:id/results/:shopper", show_enrollment)
}

data ResultsReply { tally: format.Flat<Tally>, lift_per_10000: Int? }
ResultsReply is Json { writes_null = true }

fn show(_: SignedIn<Text>, request: Request, id: Id) -> ResultsReply {
  tally = error.found(database.read(request, state => state.results.tally_of(id)))
  ResultsReply { tally: format.Flat(tally), lift_per_10000: tally.lift_per_10000() }
}

fn show_enrollment(_: SignedIn<Text>, request: Request, id: Id, shopper: Id) -> Enrollment {
  error.found(database.read(request, state => state.results.enrollment_of(shopper, id)))
}
