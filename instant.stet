part of leaptime

// TAI, GPS and TT are uniform: every day has 86,400 seconds. UTC is civil, and has leap seconds.
// A smeared scale is one of a table's Smears, by name.
pub type Scale = tai | gps | tt | utc | smeared(Text)

Scale is Shown {
  fn text(self) -> Text {
    match self {
      :tai => "TAI"
      :gps => "GPS"
      :tt => "TT"
      :utc => "UTC"
      :smeared(name) => "smeared:{name}"
    }
  }
}

// Reads a scale's name as it's printed.
pub fn Scale.parse(text: Str) -> Scale? {
  match text {
    "TAI" => :tai
    "GPS" => :gps
    "TT" => :tt
    "UTC" => :utc
    else => {
      name = try text.strip_prefix("smeared:")
      if smearing.is_name(name) { :smeared(name) } else { none }
    }
  }
}

// A label on a scale. Only a LeapTable makes one, having checked that the label existed.
// A provisional instant depends on dates past that table's expiry, and so does whatever is worked
// out from it, even on a uniform scale.
pub type Instant {
  pub readonly label: Label,
  pub readonly scale: Scale,
  pub readonly is_provisional: Bool,
}

Instant is Equal

// Prints as "2016-12-31T23:59:60.25 UTC".
Instant is Shown {
  fn text(self) -> Text { "{@label} {@scale}{mark(@is_provisional)}" }
}

// Reads an instant or a Stamp as it's printed, or an RFC 3339 time such as 2016-12-31T23:59:60Z,
// which is in UTC unless a scale follows it. Fails if its scale never showed that label, or showed
// that stamp twice and the text doesn't say which.
pub fn LeapTable.parse(self, text: Str) -> Instant fails Refusal {
  // Whatever label and scale are read, they're checked and marked as `instant` would.
  spec has_mark = text.ends_with(" (provisional)")
  claim if succeeds {
    result.is_provisional == (has_mark or @instant(result.label, result.scale).is_provisional)
  }

  claim if fails refusal and has_mark { refusal.is_provisional or refusal.reason == :malformed }

  (parsed, scale) = parse_tagged(text.trim_suffix(provisional_mark))
    else return @read_stamp(Stamp.parse(text) else fail Refusal { reason: :malformed })
  is_marked = text.ends_with(provisional_mark)
  label = parsed.label() else fail Refusal { reason: :out_of_range, is_provisional: is_marked }
  @marked_instant(label, scale, is_marked)
}

// Passes a text's mark on to its instant, or to the refusal.
fn LeapTable.marked_instant(self, label: Label, take scale: Scale, is_marked: Bool) -> Instant
    fails Refusal {
  var instant = @instant(label, scale) catch e { fail e.marked_if(is_marked) }
  if is_marked { instant.is_provisional = true }
  instant
}

fn parse_tagged(text: Str) -> (Parsed, Scale)? {
  (front, last_word) = text.cut_last(' ')
  if last_word is some(word) and Scale.parse(word) is some(scale) {
    return (try Parsed.of(front), scale)
  }

  // A bare label is refused, since the wrong guess at its scale could be off by a minute.
  if labels.has_zone(text) { (try Parsed.of(text), :utc) } else { none }
}

// True elapsed time. It can be negative, and can be more than the 292 years that would fit an Int.
pub type Elapsed { pub readonly nanos: Span, pub readonly is_provisional: Bool }

// The most that two Counts can differ by.
pub type Span = i128 where -(1 << 71) <= it <= 1 << 71

Elapsed is Equal

// Prints as "-1.5 s".
Elapsed is Shown {
  fn text(self) -> Text {
    sign = if @nanos < 0 { "-" } else { "" }
    size = @nanos.abs()
    fraction = labels.fraction_text(Int(size % nanos_per_second))
    "{sign}{size / nanos_per_second}{fraction} s{mark(@is_provisional)}"
  }
}

pub type Reason =
  | malformed
  | no_such_label
  | before_table
  | out_of_range
  | unknown_smear
  | ambiguous

// Why a table gave no answer. If it's provisional, a newer table might give one.
pub data Refusal { reason: Reason, is_provisional: Bool = false }

fn Refusal.marked_if(self, is_in_doubt: Bool) -> Refusal {
  Refusal { ..self, is_provisional: @is_provisional or is_in_doubt }
}

Refusal is Shown {
  fn text(self) -> Text {
    words = match @reason {
      :malformed => "expected a time and a scale, as in 2016-12-31T23:59:60.5 UTC, or a stamp, "
        + "as in unix 1483228800.25 UTC, week 1930 17.5 GPS, mjd 57753.75 TT or jd 2457754.25 TT, "
        + "with at most 9 decimals of a second"
      :no_such_label => "that time scale has no such second"
      :before_table => "the time is earlier than the leap second table covers"
      :out_of_range => "the time is outside the years 0 to 9999"
      :unknown_smear => "the leap second table has no smear of that name"
      :ambiguous => "that Unix second was repeated, so it needs earlier or later after its scale"
    }

    "{words}{mark(@is_provisional)}"
  }
}

const provisional_mark: Str = " (provisional)"

fn mark(is_provisional: Bool) -> Str {
  if is_provisional { provisional_mark } else { "" }
}
