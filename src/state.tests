// These tests break each rule in `State.rules` on purpose. The routes never do, so nothing else
// would notice if a rule were weakened or removed.
import ./sample
import ./station
import ./wording

// Returns whether the rules let `user_id` make this edit to a State that has Ann's record and
// the sample railway.
fn is_allowed(user_id: Str, make_edit: fn(edit State), role: Int = 0) -> Bool {
  var before = State { timetable: sample.railway() }
  before.travelers.put("ann", Private("ann", Traveler {}))
  var after = copy before, tx = saved_state.fake_tx(user_id, Moment.epoch(), role)
  make_edit(edit after)
  saved_state.run_rules(before, after, edit tx)
  tx.broken_rule is none
}

test "a traveler can change only her own record" {
  expect is_allowed("ann", state => state.travelers.remove("ann"))
  expect not is_allowed("bo", state => state.travelers.remove("ann"))
  expect not is_allowed("bo", state => state.travelers.put("cy", Private("bo", Traveler {})))
  expect not is_allowed("bo", state => state.travelers.put("bo", Private("ann", Traveler {})))
}

fn invite(edit state: State, traveler_id: Str, owner: Str, number: u8) {
  invitation = Invitation { name: "Mum", token_hash: [number; 32] }
  state.invitations.put((traveler_id, "{number}"), Private(owner, invitation))
}

test "a traveler can make only her own invitations, and at most 100" {
  expect not is_allowed("bo", state => invite(edit state, "ann", "bo", 0))
  expect not is_allowed("bo", state => invite(edit state, "bo", "ann", 0))
  expect is_allowed("bo", state => for i in 0..100 { invite(edit state, "bo", "bo", u8(i)) })
  expect not is_allowed("bo", state => for i in 0..101 { invite(edit state, "bo", "bo", u8(i)) })
}

test "a removed member's rows are deleted, and nobody else's are" {
  var state = State {}, tx = saved_state.fake_tx("ann", Moment.epoch())
  for i, owner in ["ann", "bo"] {
    state.travelers.put(owner, Private(owner, Traveler {}))
    invite(edit state, owner, owner, u8(i))
  }

  state.remove_member(edit tx, "ann")
  expect state.travelers.all().keys() == ["bo"]
  expect state.invitations.all().keys() == [("bo", "1")]
}

test "only staff change the timetable and the templates" {
  bern = station.Station { name: "Bern", walk_seconds: 60 }
  role = each(0, 1)
  expect is_allowed("bo", state => state.timetable.stations.put("BN", bern), role) == (role == 1)
  expect is_allowed("bo", state => state.timetable.trains.remove("IC1"), role) == (role == 1)
  expect is_allowed("bo", state => state.templates.put("en", wording.english()), role)
    == (role == 1)
}

test "a train's stations always exist" {
  to_paris = sample.train_of("TGV", "A=bern 1 10:00, paris 1 14:00")
  expect not is_allowed("bo", state => state.timetable.trains.put("TGV", to_paris), staff_role)
  expect not is_allowed("bo", state => state.timetable.stations.remove("bern"), staff_role)
}
