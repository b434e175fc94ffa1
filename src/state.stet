// The stored data, and the rules that every change to it has to pass.
import server/private_rows { Private, Reader }
import server/saved_state { Tx }
import server/store
import ./campaign { Campaign, Role, Seat }

// Every row is owned by its campaign, and can only be read through access.stet. A key begins with
// the campaign's id.
pub type State {
  pub campaigns: CampaignTable = store.Table(),
  pub seats: SeatTable = store.Table(),
}

pub State is store.Tables

pub type CampaignTable = store.Table<Text, Private<Campaign>, store.InMemory, CampaignIndexes>
pub data CampaignIndexes { founder: store.Index<Text> }

pub CampaignIndexes is store.Indexes<Text, Private<Campaign>> {
  fn add_keys(edit self, _id: Text, stored: Private<Campaign>) {
    @founder.add(stored.read_for_index(@founder).founder)
  }
}

pub type SeatTable = store.Table<(Text, Text), Private<Seat>, store.InMemory, SeatIndexes>
pub data SeatIndexes { member: store.Index<Text> }

pub SeatIndexes is store.Indexes<(Text, Text), Private<Seat>> {
  fn add_keys(edit self, key: (Text, Text), _stored: Private<Seat>) { @member.add(key.1) }
}

pub const database = saved_state.Database<State>.new()

fn State.role(self, reader: Reader, member: Str) -> Role? {
  stored = try @seats.get((reader.owner, member))
  stored.read(reader)?.role
}

pub State is saved_state.Stored {
  keeps_members = true

  // Routes refuse bad requests themselves. A rule that has no message is for the day that one of
  // them has a bug.
  fn rules(before: State, after: State, edit tx: Tx) {
    State { campaigns, seats } = after  // A new table won't compile until it's listed here.
    user = tx.user_id

    terms_by_manager = campaigns.all_changes(before.campaigns, (id, was, _) => {
      was is none or before.role(private_rows.read_as(id), user) == :manager
    })

    tx.guard_rule("only a manager changes a campaign's terms", terms_by_manager)

    // No manager can change their own seat, so a campaign always has one.
    seats_by_manager = seats.all_changes(before.seats, ((id, member), _, now) => {
      is_manager = before.role(private_rows.read_as(id), user) == :manager
      is_leaving = now is none and not is_manager
      if member == user { is_leaving or not before.campaigns.has(id) } else { is_manager }
    })

    tx.guard_rule("only a manager gives or takes another's seat", seats_by_manager)

    tx.guard_rule(
      "a member starts at most 100 campaigns",
      campaigns.size() == before.campaigns.size()
        or campaigns.count_by(it => it.founder, user) <= 100,
      message: "You have started too many campaigns.",
    )

    tx.guard_rule(
      "a campaign has at most 1,000 people",
      seats.all_changes(before.seats, ((id, _), _, _) => seats.count_under(id) <= 1_000),
      message: "The campaign has too many people.",
    )
  }
}
