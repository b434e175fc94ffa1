// Starting a campaign.
import json { Json }
import server/http { Created, Reply, Request, Response, SignedIn }
import server/private_rows { Private }
import server/verbs { Verbs }
import ./campaign { Campaign, Terms }
import ./state { database }

pub fn add_routes(edit router: http.Router<Text>) { router.write("POST /campaigns", create) }

data CampaignView is Json { id: Text, terms: Terms }

fn create(caller: SignedIn<Text>, request: Request, terms: Terms) -> Response {
  database.write(request, caller, (state, tx) => {
    id = tx.new_id()
    state.campaigns.insert(id, Private(id, Campaign { founder: tx.user_id, terms }))
    Created(CampaignView { id, terms }).respond()
  })
}
