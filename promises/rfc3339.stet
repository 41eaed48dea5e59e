// Promises about RFC 3339 text.

part of leaptime

// The nanoseconds between neighboring times that have this many decimals.
pub spec fn spacing(decimals: Decimals) -> Int { 10.power(9 - decimals) }

// The nearest nanoseconds that have this many decimals, a half going later.
pub spec fn nearest_with(decimals: Decimals, nanos: Int) -> Int {
  (2 * nanos + spacing(decimals)).floor_div(2 * spacing(decimals)) * spacing(decimals)
}

// Writing converts the instant to UTC, and has that conversion's refusal. Otherwise its label is
// the nearest with that many decimals, a half going later, in a day of its true length. It's
// provisional if the conversion is, or if that label is past the expiry.
pub proof fn rfc3339_is_rounded_as_defined(leaps: LeapTable, start: Instant, decimals: Decimals) {
  claim if leaps.convert(start, :utc) fails refusal {
    leaps.rfc3339(start, decimals) fails again and again == refusal
  }

  claim if leaps.convert(start, :utc) returns utc {
    Label { day, nanos } = utc.label
    rounded = nearest_with(decimals, nanos)
    is_next_day = rounded == leaps.true_length(day, :utc) * 1_000_000_000
    if is_next_day and day == last_label_day() {
      leaps.rfc3339(start, decimals) fails refusal
        and refusal == Refusal { reason: :out_of_range, is_provisional: true }
    } else {
      answer = leaps.rfc3339(start, decimals)
      answer.decimals == decimals
        and (answer.label.day, answer.label.nanos)
          == (if is_next_day { (day + 1, 0) } else { (day, rounded) })
        and answer.is_provisional
          == (utc.is_provisional or answer.label.day >= leaps.expires.day_number())
    }
  }

  if leaps.convert(start, :utc) returns utc { rounding_keeps_to_days(leaps, utc.label, decimals) }
}

// The time that's written really existed, and is at most half its last place from the instant.
pub proof fn rfc3339_is_real_and_near(leaps: LeapTable, start: Instant, decimals: Decimals) {
  claim if leaps.rfc3339(start, decimals) returns answer {
    written = leaps.instant(answer.label, :utc)
    -spacing(decimals) < 2 * leaps.elapsed(start, written).nanos <= spacing(decimals)
  } by {
    cases decimals
  }
}

// With the same decimals, a later instant is never written as an earlier time.
pub proof fn rfc3339_follows_time(leaps: LeapTable, a: Instant, b: Instant, decimals: Decimals) {
  claim if leaps.elapsed(a, b) returns span
      and span.nanos >= 0
      and leaps.rfc3339(a, decimals) returns first
      and leaps.rfc3339(b, decimals) returns second {
    first.label <= second.label
  }

  conversion_keeps_the_moment(leaps, a, :utc)
  conversion_keeps_the_moment(leaps, b, :utc)
  if leaps.position(a.label, a.scale) returns p and leaps.position(b.label, b.scale) returns q {
    rounding_keeps_order(p, q, decimals)
  }

  if leaps.rfc3339(a, decimals) returns first and leaps.rfc3339(b, decimals) returns second {
    if second.label < first.label { positions_rise(leaps, :utc, second.label, first.label) }
  }
}

// With 9 decimals, nothing is rounded or newly refused.
pub proof fn nine_decimals_are_exact(leaps: LeapTable, start: Instant) {
  claim if leaps.convert(start, :utc) returns utc {
    answer = leaps.rfc3339(start, 9)
    answer.label == utc.label and answer.is_provisional == utc.is_provisional
  }
}

// The text is 19 bytes of date and time, a point and the digits that were asked for, and a Z. With
// none there's no point. Printing adds only the mark.
pub proof fn rfc3339_has_its_decimals(leaps: LeapTable, start: Instant, decimals: Decimals) {
  claim if leaps.rfc3339(start, decimals) returns answer {
    text = answer.without_mark().bytes
    text.size == (if decimals == 0 { 20 } else { 21 + decimals })
      and (decimals == 0 or text[19] == '.')
      and (every at in 20..20 + decimals { '0' <= text[at] <= '9' })
      and text[text.size - 1] == 'Z'
  }

  claim if leaps.rfc3339(start, decimals) returns answer {
    answer.text().bytes
      == answer.without_mark().bytes
        + (if answer.is_provisional { " (provisional)" } else { "" }).bytes
  }
}

// With 9 decimals, the printed text reads back as just what converting to UTC gives, mark and all.
pub proof fn rfc3339_reads_back(leaps: LeapTable, start: Instant) {
  claim if leaps.convert(start, :utc) returns utc {
    leaps.parse(leaps.rfc3339(start, 9).text()) == utc
  }

  nine_decimals_are_exact(leaps, start)
  if leaps.rfc3339(start, 9) returns answer {
    text_spells_label(answer)
    spelled_is_utc_time(answer.without_mark(), answer.label)
    mark_comes_off(answer)
  }
}
