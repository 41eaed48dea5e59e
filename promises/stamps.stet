// Promises about stamps. They speak of a Stamp's number and words, and not of the text that spells
// them.

part of leaptime

// A stamp in days, as 10^-20 days since 1970.
pub spec fn Stamp.days_since_1970(self) -> Int {
  mjd = @number - if @form == :jd { 24_000_005 * 10_000_000_000_000_000_000 } else { 0 }
  mjd - 40_587 * 100_000_000_000_000_000_000
}

// A stamp in seconds, as nanoseconds since 1970. GPS weeks began 3,657 days later.
pub spec fn Stamp.nanos_since_1970(self) -> Int {
  @number + if @form == :week { 3657 * 86_400 * 1_000_000_000 } else { 0 }
}

// Writing converts the instant, to GPS or else to its own scale, and is provisional or refused as
// that conversion is. Its number is exact in seconds, or else the nearest 10^-14 days, a half going
// later.
pub proof fn stamp_is_written_as_defined(leaps: LeapTable, start: Instant, form: StampForm) {
  spec scale = if form == :week { Scale.gps } else { start.scale }
  claim if leaps.convert(start, scale) fails refusal {
    leaps.stamp(start, form) fails again and again == refusal
  }

  claim if leaps.convert(start, scale) returns instant {
    stamp = leaps.stamp(start, form)
    Label { day, nanos } = instant.label
    length = leaps.true_length(day, scale)
    stamp.form == form
      and stamp.scale == scale
      and stamp.is_provisional == instant.is_provisional
      and match form {
        :unix | :week => stamp.nanos_since_1970()
          == (day * 86_400 + min(nanos / 1_000_000_000, 86_399)) * 1_000_000_000
            + nanos % 1_000_000_000
        :mjd | :jd => stamp.days_since_1970()
          == (day * 100_000_000_000_000 + (nanos * 200_000 + length) / (2 * length)) * 1_000_000
      }
  }
}

// A stamp that's written reads back as the same nanosecond, and is provisional just if it was.
pub proof fn stamp_reads_back(leaps: LeapTable, start: Instant, form: StampForm) {
  claim if leaps.stamp(start, form) returns stamp {
    back = leaps.read_stamp(stamp)
    back == leaps.convert(start, stamp.scale)
      and back.is_provisional == stamp.is_provisional
      and leaps.elapsed(start, back).nanos == 0
  }

  conversion_keeps_the_moment(leaps, start, if form == :week { :gps } else { start.scale })
}

// Within one form and scale, a later instant never gets a smaller number, except from `earlier` to
// `later` within one repeated second.
pub proof fn stamps_follow_time(leaps: LeapTable, a: Instant, b: Instant, form: StampForm) {
  require form == :week or a.scale == b.scale

  claim if leaps.elapsed(a, b) returns span
      and span.nanos > 0
      and leaps.stamp(a, form) returns first
      and leaps.stamp(b, form) returns second {
    first.number < second.number
      or (first.showing == :earlier
        and second.showing == :later
        and first.number.floor_div(1_000_000_000) == second.number.floor_div(1_000_000_000))
  }

  if a.scale == b.scale and b.label < a.label { positions_rise(leaps, a.scale, b.label, a.label) }
}

// Once a text is found to spell a stamp, `parse` gives just what `read_stamp` does.
pub proof fn parse_reads_stamps(leaps: LeapTable, text: Str, stamp: Stamp) {
  spec bare = text.trim_suffix(" (provisional)")

  require Stamp.parse(bare, text.ends_with(" (provisional)")) == stamp, parse_time(bare) is none

  claim if leaps.read_stamp(stamp) returns instant { leaps.parse(text) == instant }
  claim if leaps.read_stamp(stamp) fails refusal {
    leaps.parse(text) fails again and again == refusal
  }
}

// Reading the stamp gives what `instant` does for this label, made provisional if the stamp is.
// It's out of range if the day is outside the years 0 to 9999.
pub spec fn LeapTable.reads_as(self, stamp: Stamp, day: Int, nanos: Int) -> Bool {
  if not first_label_day() <= day <= last_label_day() {
    return @read_stamp(stamp) fails refusal and refusal.reason == :out_of_range
  }

  if not 0 <= nanos < 86_401 * 1_000_000_000 { return false }
  label = Label { day, nanos }
  if @instant(label, stamp.scale) returns instant {
    @read_stamp(stamp) returns found
      and found.label == label
      and found.scale == stamp.scale
      and found.is_provisional == (instant.is_provisional or stamp.is_provisional)
  } else {
    (@instant(label, stamp.scale) fails expected)
      and (@read_stamp(stamp) fails refusal)
      and refusal.reason == expected.reason
      and refusal.is_provisional == (expected.is_provisional or stamp.is_provisional)
  }
}

// Seconds are counted 86,400 to a day. Only the last one of a UTC day that gains a second is
// ambiguous, and only there do `earlier` and `later` matter.
pub proof fn seconds_are_read_as_defined(leaps: LeapTable, stamp: Stamp) {
  require stamp.form is :unix | :week

  spec day = stamp.nanos_since_1970().floor_div(86_400 * 1_000_000_000)
  spec nanos = stamp.nanos_since_1970().floor_mod(86_400 * 1_000_000_000)
  spec is_repeated =
    nanos >= 86_399 * 1_000_000_000 and leaps.true_length(day, stamp.scale) == 86_401
  claim if is_repeated and stamp.showing is none {
    (leaps.read_stamp(stamp) fails refusal)
      and refusal.reason == :ambiguous
      and refusal.is_provisional == (stamp.is_provisional or day >= leaps.expires.day_number())
  } else {
    leaps.reads_as(
      stamp,
      day,
      nanos + if is_repeated and stamp.showing == :later { 1_000_000_000 } else { 0 },
    )
  }
}

// A fraction of a day is a share of its true length, to the nearest nanosecond, a half going later.
pub proof fn days_are_read_as_defined(leaps: LeapTable, stamp: Stamp) {
  require stamp.form is :mjd | :jd

  spec day = stamp.days_since_1970().floor_div(100_000_000_000_000_000_000)
  spec share = stamp.days_since_1970().floor_mod(100_000_000_000_000_000_000)
  spec length = leaps.true_length(day, stamp.scale)
  spec nanos = (share * length + 50_000_000_000) / 100_000_000_000
  claim if nanos == length * 1_000_000_000 {
    leaps.reads_as(stamp, day + 1, 0)
  } else {
    leaps.reads_as(stamp, day, nanos)
  }
}

// If two instants get one number, then it's refused unless a word chooses between them. A word is
// written only where it's needed.
pub proof fn stamps_are_never_guessed_at(
  leaps: LeapTable,
  a: Instant,
  b: Instant,
  form: StampForm,
) {
  require a.scale == b.scale

  claim if leaps.stamp(a, form) returns stamp {
    bare = Stamp { ..stamp, showing: none }
    is_ambiguous = leaps.read_stamp(bare) fails refusal and refusal.reason == :ambiguous
    is_shared = leaps.stamp(b, form) returns other
      and other.number == stamp.number
      and leaps.elapsed(a, b).nanos != 0
    is_ambiguous == (stamp.showing is not none) and (is_ambiguous or not is_shared)
  }

  stamp_reads_back(leaps, a, form)
  stamp_reads_back(leaps, b, form)
}
