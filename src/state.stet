// The stored data, and the rules that every change to it follows.
import server/private_rows { Private }
import server/saved_state { Tx }
import server/store
import ./journey { Journey }
import ./timetable { Timetable }
import ./traveler { Traveler }
import ./wording { Templates }

pub const staff_role = 1
pub const admin_role = 2

pub data Invitation { name: Text, token_hash: [u8; 32] }

data InvitationIndexes { token: store.Index<[u8; 32]> }

InvitationIndexes is store.Indexes<(Text, Text), Private<Invitation>> {
  fn add_keys(edit self, _key: (Text, Text), stored: Private<Invitation>) {
    @token.add_unique(stored.read_for_index(@token).token_hash)
  }
}

// An invitation's key is the traveler's id and its own.
type Invitations = store.Table<(Text, Text), Private<Invitation>, store.InMemory, InvitationIndexes>

pub type State {
  pub timetable: Timetable = Timetable {},
  pub templates: store.Table<Text, Templates> = store.Table(),          // by language
  pub travelers: store.Table<Text, Private<Traveler>> = store.Table(),  // by member id
  pub invitations: Invitations = store.Table(),
}

pub State is store.Tables

pub const database = saved_state.Database<State>.new()

pub fn State.save_traveler(edit self, tx: Tx, take own: Traveler) {
  @travelers.put(tx.user_id, Private(tx.user_id, own))
}

// An invitation is to one journey, so it ends with that.
pub fn State.replace_journey(edit self, tx: Tx, own: Traveler, journey: Journey?) {
  claim every id: Text { @invitations.row((tx.user_id, id)) is none }

  @save_traveler(tx, Traveler { ..own, journey })
  _ = @invitations.remove_range(:under(tx.user_id))
}

// The id of the traveler who made the invitation with this token, if it still stands.
pub fn State.inviter(self, token_hash: [u8; 32]) -> Text? {
  ((traveler_id, _), _) = try @invitations.find(it => it.token, token_hash)
  traveler_id
}

// Deletes a removed member's rows. The library calls it as that member.
pub fn State.remove_member(edit self, edit tx: Tx, _member_id: Str) {
  // A new table won't compile until it's listed here.
  State { timetable: _, templates: _, travelers: _, invitations: _ } = self
  @travelers.remove(tx.user_id)
  _ = @invitations.remove_range(:under(tx.user_id))
}

pub State is saved_state.Stored {
  keeps_members = true

  fn rules(before: State, after: State, edit tx: Tx) {
    // A new table won't compile until it's listed here.
    State { timetable, templates, travelers, invitations } = after
    Timetable { stations, trains } = timetable

    is_staff = tx.role >= staff_role
    only_staff = stations.all_changes(before.timetable.stations, (_, _, _) => is_staff)
      and trains.all_changes(before.timetable.trains, (_, _, _) => is_staff)
      and templates.all_changes(before.templates, (_, _, _) => is_staff)
    kept_only_staff = tx.keeps_rule("only staff change the timetable and the templates", only_staff)
    proved require kept_only_staff

    // Trains and journeys refer to stations, and look them up without a fallback.
    stations_stay = stations.all_changes(before.timetable.stations, (_, _, row) => row is not none)
    kept_stations_stay = tx.keeps_rule("a station is never removed", stations_stay)
    proved require kept_stations_stay

    known_stations = trains.all_changes(before.timetable.trains, (_, _, row) => {
      if row is some(run) { timetable.has_stations_of(run) } else { true }
    })

    tx.guard_rule("a train calls only at known stations", known_stations)

    only_own_record = travelers.all_changes(before.travelers, (id, _, row) => {
      id == tx.user_id and (row is none or row?.owner == tx.user_id)
    })

    kept_only_own_record =
      tx.keeps_rule("a traveler can change only her own record", only_own_record)
    proved require kept_only_own_record

    only_own_invitations = invitations.all_changes(before.invitations, ((id, _), _, row) => {
      id == tx.user_id and (row is none or row?.owner == tx.user_id)
    })

    kept_only_own_invitations =
      tx.keeps_rule("a traveler can change only her own invitations", only_own_invitations)
    proved require kept_only_own_invitations

    tx.guard_rule(
      "a journey has at most 100 invitations",
      invitations.count_under(tx.user_id) <= 100,
      message: "You have too many invitations.",
    )
  }
}
