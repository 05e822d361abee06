// Lengths of time as marketers write them, such as {"days": 3}.
import json { Json }

pub type Count = Int where 1 <= it <= 100_000
pub type Period = minutes(Count) | hours(Count) | days(Count)
pub Period is Json

pub fn Period.length(self) -> Duration {
  claim result.micros()
    == 1_000_000 * match self {
      :minutes(count) => count * 60
      :hours(count) => count * 3_600
      :days(count) => count * 86_400
    }

  match self {
    :minutes(count) => count * 1m
    :hours(count) => count * 1h
    :days(count) => count * 24h
  }
}

expect json.decode<Period>(each(`{"days":3}`, `{"hours":72}`, `{"minutes":4320}`)).length() == 72h
expect json.try_decode<Period>(each(`{"days":0}`, `{"days":1,"hours":2}`, `{"months":1}`)) is none
