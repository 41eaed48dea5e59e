// Shorthand that the tests share.

import leaptime { Label, Leap, LeapTable, Reason, Scale }
import time { Date }

pub fn date(text: Str) -> Date { Date.parse(text) else panic("not a date") }

pub fn label(day: Str, hour: Int, minute: Int, second: Int, nanosecond: Int = 0) -> Label {
  Label.of(date(day), hour, minute, second, nanosecond) else panic("not a label")
}

pub fn inserted(day: Str) -> Leap { Leap { date: date(day) } }
pub fn removed(day: Str) -> Leap { Leap { date: date(day), adjustment: :removed } }

// Returns the converted instant as it's printed, or else the refusal.
pub fn converted(leaps: LeapTable, shown: Label, from: Scale, to: Scale) -> Text {
  "{leaps.convert(leaps.instant(shown, from), to)}" catch e { "{e}" }
}

// Returns the instant that's read as it's printed, or else the refusal.
pub fn read_as(leaps: LeapTable, text: Str) -> Text {
  "{leaps.parse(text)}" catch e { "{e}" }
}

// Returns why a text is refused, and whether that's provisional, or none if it's read.
pub fn refusal_of(leaps: LeapTable, text: Str) -> (Reason, Bool)? {
  _ = leaps.parse(text) catch e { return (e.reason, e.is_provisional) }
  none
}
