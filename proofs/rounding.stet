// What rounding a position for RFC 3339 text does to its UTC label.

part of leaptime

proof fn rounding_keeps_order(p: Count, q: Count, decimals: Decimals) {
  claim if p <= q { nearest_with(decimals, p) <= nearest_with(decimals, q) }
}

// Whole seconds have no effect on rounding, and it never passes one.
proof fn rounding_ignores_seconds(seconds: Int, nanos: NanosOfDay, decimals: Decimals) {
  spec rounded = nearest_with(decimals, nanos)
  claim nearest_with(decimals, seconds * 1_000_000_000 + nanos) == seconds * 1_000_000_000 + rounded

  claim 0 <= rounded <= (nanos / 1_000_000_000 + 1) * 1_000_000_000
}

// A rounded position's label is later in the same day, or else is the next midnight.
proof fn rounding_keeps_to_days(leaps: LeapTable, label: Label, decimals: Decimals) {
  require leaps.position(label, :utc) succeeds

  spec position = round(leaps.position(label, :utc), decimals)
  spec nanos = nearest_with(decimals, label.nanos)
  spec length = leaps.true_length(label.day, :utc) * 1_000_000_000
  claim 0 <= nanos <= length
  claim if nanos < length {
    leaps.label_at(position, :utc) == Label { day: label.day, nanos }
  }

  claim if nanos == length and label.day < last_label_day() {
    leaps.label_at(position, :utc) == Label { day: label.day + 1, nanos: 0 }
  }

  claim if nanos == length and label.day == last_label_day() {
    leaps.label_at(position, :utc) fails refusal and refusal == after_last_year
  }

  rounding_ignores_seconds(leaps.calendar.midnight(label.day), label.nanos, decimals)
  if nanos < length {
    position_leads_back(leaps, :utc, Label { day: label.day, nanos })
  } else if label.day < last_label_day() {
    position_leads_back(leaps, :utc, Label { day: label.day + 1, nanos: 0 })
  }
}
