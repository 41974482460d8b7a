// What staff report about a station's lifts.
import ./station { Id, Station }

pub data Lift { id: Id, is_working: Bool }

// Sorted by id.
pub fn list(place: Station) -> List<Lift> {
  var ids = place.accesses.filter_map(access => access.lift).sorted()
  ids.dedup()
  ids.map(id => Lift { id, is_working: not place.broken_lifts.has(id) })
}

// Returns none if the station has no such lift.
pub fn with_report(place: Station, lift: Id, is_working: Bool) -> Station? {
  claim (result is not none) == any access in place.accesses { access.lift == lift }

  // A report changes that lift, and nothing else.
  claim if result is some(reported) {
    reported == Station { ..place, broken_lifts: reported.broken_lifts } and every id: Id {
      reported.broken_lifts.has(id)
        == if id == lift { not is_working } else { place.broken_lifts.has(id) }
    }
  }

  if not has_lift(place, lift) { return none }
  var broken_lifts = place.broken_lifts.filter(id => id != lift)
  if not is_working { broken_lifts.push(lift) }
  Station { ..place, broken_lifts }
}

// Staff may send a station again, which mustn't make a broken lift look as if it works. Returns
// none if they leave one out, since it would come back as a new lift.
pub fn with_earlier_reports(sent: Station, earlier: Station) -> Station? {
  claim (result is not none) == every id in earlier.broken_lifts {
    any access in sent.accesses { access.lift == id }
  }

  claim if result is some(kept) {
    kept.broken_lifts == earlier.broken_lifts
      and sent == Station { ..kept, broken_lifts: sent.broken_lifts }
  }

  if not earlier.broken_lifts.all(id => has_lift(sent, id)) { return none }
  Station { ..sent, broken_lifts: earlier.broken_lifts }
}

fn has_lift(place: Station, id: Id) -> Bool { place.accesses.any(access => access.lift == id) }
