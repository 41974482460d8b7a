// A station, and the time that it takes to walk between its platforms.
import json { Json }

const id_bytes = ascii_set_where(c => c is 'a'..='z' | 'A'..='Z' | '0'..='9' | '-' | '_' | ':')

// Staff choose the ids of stations and trains.
pub type Id = Text
  where 1 <= it.size <= 64 and it.bytes.all(byte => id_bytes.has(byte)),
    "must be 1 to 64 letters, digits, dashes, underscores or colons"

pub type Name = Text where 1 <= it.size <= 200
pub type Platform = Text where 1 <= it.size <= 32

// At the standard pace. No walk is free, so every change takes at least a minute.
pub type WalkSeconds = Int where 1 <= it <= 3_600

pub data Walk { from: Platform, to: Platform, seconds: WalkSeconds }

type Walks = List<Walk> where it.size <= 2_500

// `walk_seconds` is for every walk that isn't listed, including one along a single platform.
pub data Station is Json { name: Name, walk_seconds: WalkSeconds, walks: Walks = [] }

// A listed walk applies in both directions, unless the way back is listed too.
pub fn Station.seconds_between(self, from: Str, to: Str) -> WalkSeconds {
  @listed(from, to) else @listed(to, from) else @walk_seconds
}

// If staff list a walk twice, the longer time is the safe one.
fn Station.listed(self, from: Str, to: Str) -> WalkSeconds? {
  var longest: WalkSeconds? = none
  for walk in @walks {
    if walk.from == from and walk.to == to and walk.seconds > (longest else 0) {
      longest = walk.seconds
    }
  }

  longest
}

// The time to allow someone who could be anywhere in the station.
pub fn Station.longest_walk_to(self, platform: Str) -> WalkSeconds {
  var longest = @walk_seconds
  for walk in @walks {
    if walk.from == platform or walk.to == platform { longest = max(longest, walk.seconds) }
  }

  longest
}
