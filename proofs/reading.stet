// How a label is read from RFC 3339 text that has 9 decimals.

part of label

// The text is this label, laid out as 2016-12-31T23:59:60.250000000Z.
pub spec fn spells(text: [u8], label: Label) -> Bool {
  text.size == 30
    and time.parsed_date(text[..10]) == label.date()
    and text[10] == 'T'
    and text[11..13].parse_digits(10) == label.hour()
    and text[13] == ':'
    and text[14..16].parse_digits(10) == label.minute()
    and text[16] == ':'
    and text[17..19].parse_digits(10) == label.second()
    and text[19] == '.'
    and text[20..29].parse_digits(10) == label.nanosecond()
    and text[29] == 'Z'
}

pub proof fn spelled_is_read(text: Str, label: Label) {
  require spells(text.bytes, label)

  claim UnboundedLabel.parse(text) is some(unbounded) and unbounded.label() == label

  local = text.bytes[..29]
  prove cut_zone(text.bytes).0 == local
  prove cut_zone(text.bytes).1 is some(zone) and parse_zone(zone) == 0
  prove local[..10] == text.bytes[..10] and local[17..19] == text.bytes[17..19]
  prove local[11..16][..2] == text.bytes[11..13] and local[11..16][3..] == text.bytes[14..16]
  prove parse_minutes(local[11..16]) == label.hour() * 60 + label.minute()
  prove local[19..][1..] == text.bytes[20..29]
  prove parse_fraction(local[19..]) == label.nanosecond()
  prove Label.of(label.date(), label.hour(), label.minute(), label.second(), label.nanosecond())
    == label
}
