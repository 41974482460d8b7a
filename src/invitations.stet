// The routes by which a traveler lets a relative see when she'll arrive. The relative needs no
// account, just the invitation's token.
import error
import json { Json }
import sha256
import server/auth
import server/http { Anyone, Request, Response, SignedIn }
import server/private_rows { Private }
import server/rate
import server/verbs { Verbs }
import ./access
import ./arrival { ExpectedArrival }
import ./journeys
import ./state { database, Invitation }
import ./station { Name }

pub fn add_routes(edit router: http.Router<Text>) {
  router.write("POST /journey/invitations", invite)
  router.read("GET /journey/invitations", list)
  router.write("DELETE /journey/invitations/:id", withdraw)
  router.with(journeys.searching, group => group.read("GET /arrivals/:token", show_arrival))
}

data NewInvitation is Json { name: Name }
data InvitationReply is Json { id: Text, name: Text }
data Invitations is Json { invitations: List<InvitationReply> }

fn invite(caller: SignedIn<Text>, request: Request, new: NewInvitation) -> Response {
  token = auth.new_token()
  token_hash = token.hash
  response = database.write(request, caller, (state, tx) => {
    _ = error.found(access.own_record(state, access.writer_for(tx)).journey)
    id = tx.new_id()
    invitation = Invitation { name: new.name, token_hash }
    state.invitations.insert((tx.user_id, id), Private(tx.user_id, invitation))
    http.json_of(201, InvitationReply { id, name: new.name })
  })

  response.with_token("token", token)
}

fn list(caller: SignedIn<Text>) -> Invitations {
  own = access.own_invitations(database.state(), access.viewer_for(caller))
  Invitations {
    invitations: own.map(((id, invitation)) => InvitationReply { id, name: invitation.name }),
  }
}

fn withdraw(caller: SignedIn<Text>, request: Request, id: Str) -> Response {
  database.write(request, caller, (state, tx) => {
    if not state.invitations.has((tx.user_id, id)) { fail error.not_found() }
    state.invitations.remove((tx.user_id, id))
    http.empty(204)
  })
}

// A look may take a search of the timetable.
type Looks {}
Looks is http.Limit { rate = rate.Rate { name: "arrivals", n: 300, per: 1m } }

fn show_arrival(_: Anyone<Looks>, request: Request, token: Str) -> ExpectedArrival {
  (token_hash, now) = (sha256.sha256(token), Clock.now())
  database.read(request, state => error.found(access.shared_arrival(state, token_hash, now)))
}
