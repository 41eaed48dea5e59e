// Shorthand that the tests share.

import leaptime { Label, Leap }
import time { Date }

pub fn date(text: Str) -> Date { Date.parse(text) else panic("not a date") }

pub fn label(day: Str, hour: Int, minute: Int, second: Int, nanosecond: Int = 0) -> Label {
  Label.of(date(day), hour, minute, second, nanosecond) else panic("not a label")
}

pub fn inserted(day: Str) -> Leap { Leap { date: date(day) } }
pub fn removed(day: Str) -> Leap { Leap { date: date(day), adjustment: :removed } }
