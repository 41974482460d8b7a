// A station, the time that it takes to walk between its platforms, and its ways without stairs.
import json { Json }
import server/store
import ./rules

const id_bytes = ascii_set_where(c => c is 'a'..='z' | 'A'..='Z' | '0'..='9' | '-' | '_' | ':')

// Staff choose the ids of stations, lifts and trains.
pub type Id = Text
  where 1 <= it.size <= 64 and it.bytes.all(byte => id_bytes.has(byte)),
    "must be 1 to 64 letters, digits, dashes, underscores or colons"

pub type Name = Text where 1 <= it.size <= 200
pub type Platform = Text where 1 <= it.size <= 32

// At the standard pace. No walk is free, so every change takes at least a minute.
pub type WalkSeconds = Int where 1 <= it <= 3_600

pub data Walk { from: Platform, to: Platform, seconds: WalkSeconds }

type Walks = List<Walk> where it.size <= 2_500

type Platforms = List<Platform> where 1 <= it.size <= 32
type ExtraSeconds = Int where 0 <= it <= 3_600

// Joins its platforms to the hall without stairs. One with no lift, such as a ramp, always works.
pub data Access { platforms: Platforms, extra_seconds: ExtraSeconds, lift: Id? = none }

pub type Accesses = List<Access> where it.size <= 200

// `walk_seconds` is for every walk that isn't listed, including one along a single platform.
pub data Station {
  name: Name,
  walk_seconds: WalkSeconds,
  walks: Walks = [],
  accesses: Frozen<Accesses> = Frozen.of([]),  // A search copies each station that it reaches.
  broken_lifts: List<Id> = [],
}

pub Station is store.Row

// Outages come only from reports, so they aren't sent or shown with the station.
pub Station is Json { skip broken_lifts }

spec fn Station.lists(self, from: Str, to: Str) -> Bool {
  any walk in @walks { walk.from == from and walk.to == to }
}

// Whether `seconds` is the longest time that's listed from one platform to the other.
spec fn Station.lists_longest(self, from: Str, to: Str, seconds: Int) -> Bool {
  (any walk in @walks {
    walk.from == from and walk.to == to and walk.seconds == seconds
  })
    and every walk in @walks {
      if walk.from == from and walk.to == to { walk.seconds <= seconds }
    }
}

// A listed walk applies in both directions, unless the way back is listed too.
pub fn Station.seconds_between(self, from: Str, to: Str) -> WalkSeconds {
  claim if @lists(from, to) {
    @lists_longest(from, to, result)
  } else if @lists(to, from) {
    @lists_longest(to, from, result)
  } else {
    result == @walk_seconds
  }

  @listed(from, to) else @listed(to, from) else @walk_seconds
}

// If staff list a walk twice, the longer time is the safe one.
fn Station.listed(self, from: Str, to: Str) -> WalkSeconds? {
  claim if result is some(seconds) {
    @lists_longest(from, to, seconds)
  } else {
    not @lists(from, to)
  }

  var longest: WalkSeconds? = none
  for walk in @walks {
    if walk.from == from and walk.to == to and walk.seconds > (longest else 0) {
      longest = walk.seconds
    }
  }

  longest
}

// The time to allow someone who could be anywhere in the station.
pub fn Station.longest_walk_to(self, platform: Str) -> WalkSeconds {
  claim every from: Text { @seconds_between(from, platform) <= result }
  claim result == @walk_seconds or any walk in @walks {
    result <= @seconds_between(walk.from, platform) or result <= @seconds_between(walk.to, platform)
  }

  var longest = @walk_seconds
  for at, walk in @walks {
    invariant longest >= @walk_seconds
    invariant every done in @walks[..at] {
      if done.to == platform { done.seconds <= longest }
    }

    if walk.to == platform { longest = max(longest, walk.seconds) }
  }

  // A walk away from the platform counts only if it stands for the way back too.
  spec inward = longest
  for at, walk in @walks {
    invariant longest >= inward
    invariant every done in @walks[..at] {
      if done.from == platform and not @lists(done.to, platform) { done.seconds <= longest }
    }

    if walk.from == platform and walk.seconds > longest and @listed(walk.to, platform) is none {
      longest = walk.seconds
    }
  }

  longest
}

// Whether she can walk from one to the other without going by the hall, and so without any lift.
pub fn Station.is_level(self, from: Platform, to: Platform) -> Bool {
  claim result == rules.is_level(self, from, to)

  from == to or @accesses.any(access => access.platforms.has(from) and access.platforms.has(to))
}

// The quickest working access to a platform. On a tie, one without a lift wins, and then the first.
pub fn Station.best_access(self, platform: Platform) -> read Access? {
  claim if result is some(best) {
    any at, access in @accesses { access == best and rules.is_best_access(self, at, platform) }
  } else {
    not rules.has_access(self, platform)
  }

  var best: Size? = none
  for at, access in @accesses {
    invariant if best is some(known) {
      known < at and rules.serves(self, @accesses[known], platform)
    }

    invariant every i, done in @accesses[..at] {
      if rules.serves(self, done, platform) {
        best is some(known) and (@accesses[known].rank(), known) <= (done.rank(), i)
      }
    }

    if best is some(known) and @accesses[known].rank() <= access.rank() { continue }
    if not access.platforms.has(platform) { continue }
    if access.lift is some(lift) and @broken_lifts.has(lift) { continue }
    best = at
  }

  @accesses[try best]
}

fn Access.rank(self) -> (Int, Bool) { (@extra_seconds, @lift is not none) }
