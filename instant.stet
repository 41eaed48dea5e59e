part of leaptime

// TAI, GPS and TT are uniform: every day has 86,400 seconds. UTC is civil, and has leap seconds.
// A smeared scale is one of a table's Smears, by name.
pub type Scale = tai | gps | tt | utc | smeared(Text)

Scale is Shown {
  fn text(self) -> Text {
    match self {
      :tai => "TAI"
      :gps => "GPS"
      :tt => "TT"
      :utc => "UTC"
      :smeared(name) => "smeared:{name}"
    }
  }
}

// Reads a scale's name as it's printed.
pub fn Scale.parse(text: Str) -> Scale? {
  match text {
    "TAI" => :tai
    "GPS" => :gps
    "TT" => :tt
    "UTC" => :utc
    else => {
      name = try text.strip_prefix("smeared:")
      if smearing.is_name(name) { :smeared(name) } else { none }
    }
  }
}

// A label on a scale. Only a LeapTable makes one, having checked that the label existed.
// A provisional instant depends on dates past that table's expiry, and so does whatever is worked
// out from it, even on a uniform scale.
pub type Instant {
  pub readonly label: Label,
  pub readonly scale: Scale,
  pub readonly is_provisional: Bool,
}

Instant is Equal

// Prints as "2016-12-31T23:59:60.25 UTC".
Instant is Shown {
  fn text(self) -> Text { "{@label} {@scale}{mark(@is_provisional)}" }
}

// True elapsed time. It can be negative, and can be more than the 292 years that would fit an Int.
pub type Elapsed { pub readonly nanos: Span, pub readonly is_provisional: Bool }

// The most that two Counts can differ by.
pub type Span = i128 where -(1 << 71) <= it <= 1 << 71

Elapsed is Equal

// Prints as "-1.5 s".
Elapsed is Shown {
  fn text(self) -> Text {
    sign = if @nanos < 0 { "-" } else { "" }
    size = @nanos.abs()
    fraction = labels.fraction_text(Int(size % nanos_per_second))
    "{sign}{size / nanos_per_second}{fraction} s{mark(@is_provisional)}"
  }
}

const provisional_mark: Str = " (provisional)"

fn mark(is_provisional: Bool) -> Str {
  if is_provisional { provisional_mark } else { "" }
}

// Undoes `mark`. Returns the text before any mark, and whether there was one.
fn cut_mark(text: Str) -> (Str, Bool) {
  if text.strip_suffix(provisional_mark) is some(bare) { (bare, true) } else { (text, false) }
}
