// How RFC 3339 text with 9 decimals is put together, and how the reader takes it apart.

part of leaptime

proof fn text_spells_label(answer: Rfc3339) {
  require answer.decimals == 9

  claim labels.spells(answer.without_mark().bytes, answer.label)

  label = answer.label
  whole = Label { ..label, nanos: label.nanos - label.nanosecond() }
  text = answer.without_mark().bytes
  prove whole.hour() == label.hour()
    and whole.minute() == label.minute()
    and whole.second() == label.second()
    and whole.nanosecond() == 0
  time.date_text_round_trip(label.date(), text[..10])
  number_reads_back(label.hour(), 2)
  number_reads_back(label.minute(), 2)
  number_reads_back(label.second(), 2)
  number_reads_back(label.nanosecond(), 9)
  prove text.size == 30
  prove text[..10] == time.date_text(label.date())
  prove text[11..13] == zero_padded(label.hour(), 2)
  prove text[14..16] == zero_padded(label.minute(), 2)
  prove text[17..19] == zero_padded(label.second(), 2)
  prove text[20..29] == zero_padded(label.nanosecond(), 9)
}

proof fn spelled_is_tagged(text: Str, label: Label) {
  require labels.spells(text.bytes, label)

  claim parse_tagged(text) is some((parsed, scale)) and parsed.label() == label and scale == :utc

  labels.spelled_is_read(text, label)
  prove every c in text.bytes { c != ' ' }
}

proof fn mark_comes_off(answer: Rfc3339) {
  claim answer.text().trim_suffix(provisional_mark) == answer.without_mark()
  claim answer.text().ends_with(provisional_mark) == answer.is_provisional
}
