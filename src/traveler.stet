// All that's kept about one traveler.
import json { Json }
import ./journey { Journey }
import ./walking { Minutes, Pace }

// A tag such as "de" or "fr-ch". It's in lower case, so that each language has one spelling.
pub type Language = Text
  where 2 <= it.size <= 35 and it.bytes.all(byte => byte is 'a'..='z' | '0'..='9' | '-'),
    "must be a language tag in lower case, such as de or fr-ch"

pub data Profile is Json {
  language: Language = "en",
  pace_percent: Pace = 100,
  min_change_minutes: Minutes = 2,
  threshold_minutes: Minutes = 5,
  step_free: Bool = false,
}

pub data Traveler { profile: Profile = Profile {}, journey: Journey? = none }
