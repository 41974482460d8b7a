// A walk as earlier releases saved it. These types have to stay as they are, for as long as any
// data or backup may have them.
import server/store
import ./position { Aboard, Change, Connection, ToldChange, Walking }
import ./station { Platform }

// She's on one of the platforms in `near`, and was last known to be on the first.
pub data WalkingV2 {
  station: Text,
  near: List<Platform> = [],
  to: Platform? = none,
  since: Moment,
  is_told_change: Bool = false,
  is_forecast: Bool = false,
  connection: OldConnection? = none,
  alighting: OldAlighting? = none,
}

// `told_from` is the start of a change that she knew of, while she's on that walk.
pub data OldAlighting { seat: Aboard, told_from: Platform? = none, given_up: List<Platform> = [] }

pub data OldConnection {
  change: Change,
  train: Text,
  section: Text,
  left: Aboard,
  left_on: Platform,
  got_off: Moment,
  told_otherwise: Moment? = none,
}

pub fn WalkingV2.upgraded(self) -> Walking {
  Walking {
    station: @station,
    from: @near.first(),
    given_up: @alighting?.given_up else @near.filter(platform => platform != @near.first()),
    to: @to,
    since: @since,
    is_forecast: @is_forecast,
    left: @alighting?.seat,
    change: @told_change(),
  }
}

// Without a connection, a change is only known while she's on its walk, and only matters then.
fn WalkingV2.told_change(self) -> ToldChange? {
  told_from = if @is_told_change { @near.first() } else { @alighting?.told_from }
  meant = @connection
    else return ToldChange { from: try told_from, to: try @to, is_under_way: true }
  ToldChange {
    from: meant.change.from,
    to: meant.change.to,
    is_under_way: told_from is not none,
    connection: Connection {
      train: meant.train,
      section: meant.section,
      got_off_at: meant.got_off,
      got_off_on: meant.left_on,
      told_otherwise: meant.told_otherwise,
    },
  }
}

pub WalkingV2 is store.Row {
  version = 2

  fn upgrade(take old: WalkingV1) -> WalkingV2 {
    WalkingV1 { station, near, to, since, is_told_change, is_forecast, connection } = take old
    alighting = connection.map(meant => OldAlighting {
      seat: meant.left,
      told_from: if is_told_change { meant.change.from } else { none },
      given_up: near.filter(platform => platform != meant.left_on),
    })

    WalkingV2 { station, near, to, since, is_told_change, is_forecast, connection, alighting }
  }
}

// Only its connection says which section she got off.
data WalkingV1 {
  station: Text,
  near: List<Platform> = [],
  to: Platform? = none,
  since: Moment,
  is_told_change: Bool = false,
  is_forecast: Bool = false,
  connection: OldConnection? = none,
}

pub WalkingV1 is store.Row
