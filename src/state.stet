// The stored data, and the rules that every change to it has to pass.
import server/private_rows { Private }
import server/saved_state { Tx }
import server/store
import ./campaign { Campaign }

// Every row is owned by its campaign, and can only be read through access.stet.
pub type State { pub campaigns: CampaignTable = store.Table() }
pub State is store.Tables

pub type CampaignTable = store.Table<Text, Private<Campaign>, store.InMemory, CampaignIndexes>
pub data CampaignIndexes { founder: store.Index<Text> }

pub CampaignIndexes is store.Indexes<Text, Private<Campaign>> {
  fn add_keys(edit self, _id: Text, stored: Private<Campaign>) {
    @founder.add(stored.read_for_index(@founder).founder)
  }
}

pub const database = saved_state.Database<State>.new()

pub State is saved_state.Stored {
  keeps_members = true

  fn rules(before: State, after: State, edit tx: Tx) {
    State { campaigns } = after  // A new table won't compile until it's listed here.

    tx.guard_rule(
      "a member starts at most 100 campaigns",
      campaigns.size() == before.campaigns.size()
        or campaigns.count_by(it => it.founder, tx.user_id) <= 100,
      message: "You have started too many campaigns.",
    )
  }
}
