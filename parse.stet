// Reading an instant from text, which holds either a time or a stamp, and then maybe the mark.

part of leaptime

// Reads an instant or a Stamp as it's printed, or an RFC 3339 time such as 2016-12-31T23:59:60Z,
// which is in UTC unless a scale follows it. Fails if its scale never showed that label, or showed
// that stamp twice and the text doesn't say which.
pub fn LeapTable.parse(self, text: Str) -> Instant fails Refusal {
  // Whatever label and scale are read, they're judged as `instant` would, and then by the mark.
  spec has_mark = text.ends_with(" (provisional)")
  claim if succeeds {
    result.is_provisional == (has_mark or @instant(result.label, result.scale).is_provisional)
  }

  claim if fails refusal and has_mark { refusal.is_provisional or refusal.reason == :malformed }

  (bare, is_provisional) = cut_mark(text)
  if parse_time(bare) is some((unbounded, scale)) {
    @read_time(unbounded, scale, is_provisional)
  } else if Stamp.parse(bare, is_provisional) is some(stamp) {
    @read_stamp(stamp)
  } else {
    fail Refusal { reason: :malformed }
  }
}

// Reads a date and a time of day with a scale or a zone. Returns none if the text is malformed.
fn parse_time(text: Str) -> (UnboundedLabel, Scale)? {
  (front, last_word) = text.cut_last(' ')
  if last_word is some(word) and Scale.parse(word) is some(scale) {
    return (try UnboundedLabel.parse(front), scale)
  }

  // A bare label is refused, since the wrong guess at its scale could be off by a minute.
  if labels.has_zone(text) { (try UnboundedLabel.parse(text), :utc) } else { none }
}

fn LeapTable.read_time(
  self,
  unbounded: UnboundedLabel,
  take scale: Scale,
  is_provisional: Bool,
) -> Instant fails Refusal {
  label = unbounded.label() else fail Refusal { reason: :out_of_range, is_provisional }
  @read_label(label, scale, is_provisional)
}

fn LeapTable.read_stamp(self, stamp: Stamp) -> Instant fails Refusal {
  label = @label_of_stamp(stamp) catch e { fail e.provisional_if(stamp.is_provisional) }
  @read_label(label, stamp.scale, stamp.is_provisional)
}

// Tags a label that was found in a text. If the text was provisional, so is the instant or the
// refusal.
fn LeapTable.read_label(self, label: Label, take scale: Scale, is_provisional: Bool) -> Instant
    fails Refusal {
  var instant = @instant(label, scale) catch e { fail e.provisional_if(is_provisional) }
  if is_provisional { instant.is_provisional = true }
  instant
}
