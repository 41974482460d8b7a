// Who may see what. Handlers look inside private rows only through these functions.
import server/http
import server/private_rows { Reader }
import server/saved_state { Tx }
import ./arrival { ExpectedArrival }
import ./state { Invitation, State }
import ./traveler { Traveler }

// Who is asking. The field is private, so that handlers can't read a row themselves.
pub check Viewer { reader: Reader }

pub fn viewer_for(caller: http.SignedIn<Text>) -> Viewer {
  claim result.reader.owner == caller.id

  Viewer { reader: private_rows.read_as(caller.id) }
}

// Who a change is for, which a handler can't set.
pub fn writer_for(tx: Tx) -> Viewer {
  claim result.reader.owner == tx.user_id

  Viewer { reader: private_rows.read_as(tx.user_id) }
}

// A member who has saved nothing yet has the default profile.
pub fn own_record(state: State, viewer: Viewer) -> Traveler {
  claim if state.travelers.row(viewer.reader.owner) is some(stored) {
    stored.read(viewer.reader) == result
  } else {
    result == Traveler {}
  }

  stored = state.travelers.get(viewer.reader.owner) else return Traveler {}
  stored.read(viewer.reader) else panic("a traveler's row is kept under its owner's id")
}

// With their ids.
pub fn own_invitations(state: State, viewer: Viewer) -> List<(Text, Invitation)> {
  state.invitations.all().under(viewer.reader.owner).to_list().map((((_, id), stored)) => {
    invitation = stored.read(viewer.reader) else panic("an invitation is kept under its owner's id")
    (id, copy invitation)
  })
}

// A relative gets no Viewer, which could read the whole journey.
pub fn shared_arrival(state: State, token_hash: [u8; 32], now: Moment) -> ExpectedArrival? {
  // It's the arrival of the traveler who made the invitation, and of nobody else.
  claim if result is some(shown) {
    state.inviter(token_hash) is some(id)
      and state.travelers.row(id) is some(stored)
      and stored.read(private_rows.read_as(id)) is some(hers)
      and hers.journey is some(trip)
      and shown == arrival.expected(state.timetable, trip, hers.profile, now)
  }

  own = own_record(state, Viewer { reader: private_rows.read_as(try state.inviter(token_hash)) })
  arrival.expected(state.timetable, try own.journey, own.profile, now)
}
