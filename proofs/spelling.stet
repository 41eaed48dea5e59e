// How RFC 3339 text with 9 decimals is put together, and how the reader takes it apart.

part of leaptime

proof fn text_spells_label(answer: Rfc3339) {
  require answer.decimals == 9

  claim labels.spells(answer.without_mark().bytes, answer.label)

  label = answer.label
  text = answer.without_mark().bytes
  time.date_text_round_trip(label.date(), text[..10])
  number_reads_back(label.hour(), 2)
  number_reads_back(label.minute(), 2)
  number_reads_back(label.second(), 2)
  number_reads_back(label.nanosecond(), 9)
}

proof fn spelled_is_utc_time(text: Str, label: Label) {
  require labels.spells(text.bytes, label)

  claim parse_time(text) is some((unbounded, scale))
    and unbounded.label() == label
    and scale == :utc

  labels.spelled_is_read(text, label)
  prove every c in text.bytes { c != ' ' }
}

proof fn mark_comes_off(answer: Rfc3339) {
  claim cut_mark(answer.text()).0 == answer.without_mark()
  claim cut_mark(answer.text()).1 == answer.is_provisional
}
