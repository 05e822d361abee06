// The routes by which marketers store campaigns and the policy.
import error
import format
import json { Json }
import server/http { Request, Response, SignedIn }
import server/verbs { Verbs }
import ../access { Marketer }
import ../campaign { Campaign, Policy }
import ../goal { Goal }
import ../id { Id }
import ../state { State, database }
import ./paging { Position, page_size }

pub fn add_routes(edit router: http.Router<Text>) {
  router.read("GET /campaigns", list)
  router.read("GET /campaigns/:id", show)

  // allow(mass-assignment): a marketer sets every field of a campaign.
  router.write("PUT /campaigns/:id", save)
  router.write("DELETE /campaigns/:id", remove)
  router.read("GET /policy", show_policy)

  // allow(mass-assignment): a marketer sets every field of the policy.
  router.write("PUT /policy", save_policy)
}

data CampaignReply is Json { id: Text, campaign: format.Flat<Campaign>, goal: Goal? }
data CampaignPage { campaigns: List<CampaignReply>, next: Text? }
CampaignPage is Json { writes_null = true }

// A body may have the `id` that GET shows, so that a marketer can put back what they fetched.
data CampaignBody { id: Text?, campaign: format.Flat<Campaign>, goal: Goal? }
CampaignBody is Json { null_is_none = false }

fn CampaignReply.new(state: State, id: Text, take campaign: Campaign) -> CampaignReply {
  CampaignReply { id, campaign: format.Flat(campaign), goal: state.results.goal_of(id) }
}

fn list(_: SignedIn<Text>, request: Request, position: Position) -> CampaignPage {
  database.read(request, state => {
    page = state.campaigns.all()
      .page(position.from, page_size, (id, row) => some(CampaignReply(state, id, row.value)))
    CampaignPage { campaigns: page.items, next: page.next }
  })
}

fn show(_: SignedIn<Text>, request: Request, id: Id) -> CampaignReply {
  database.read(request, state => {
    CampaignReply(state, id, error.found(state.campaigns.get(id)).value)
  })
}

fn save(marketer: Marketer, request: Request, id: Id, body: CampaignBody) -> Response {
  if body.id is some(given) and given != id {
    fail error.with_field(error.bad_request("must be the one in the path"), "id")
  }

  campaign = body.campaign.value
  database.write(request, marketer.caller, (state, _) => {
    is_new = not state.campaigns.has(id)
    state.results.set_goal(id, body.goal)
    state.campaigns.put(id, Frozen.of(campaign))
    http.json_of(if is_new { 201 } else { 200 }, CampaignReply(state, id, campaign))
  })
}

fn remove(marketer: Marketer, request: Request, id: Id) -> Response {
  database.write(request, marketer.caller, (state, _) => {
    if not state.campaigns.has(id) { fail error.not_found() }
    state.campaigns.remove(id)
    state.results.drop_goal_unless_fixed(id)
    http.empty(204)
  })
}

fn show_policy(_: SignedIn<Text>, request: Request) -> Policy {
  database.read(request, state => state.policy)
}

fn save_policy(marketer: Marketer, request: Request, policy: Policy) -> Response {
  database.write(request, marketer.caller, (state, _) => {
    state.policy = policy
    http.json_of(200, policy)
  })
}
