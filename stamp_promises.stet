// The package's promises about stamps, proved for every table. They speak of a Stamp's number and
// words, and not of the text that spells them.

part of leaptime

// The seconds in a day on a scale, going by the caller's leap seconds.
pub spec fn LeapTable.true_length(self, day: DayNumber, scale: Scale) -> Int {
  86_400 + if scale == :utc { @calendar.step_on(day) } else { 0 }
}

// A stamp in days, as 10^-20 days since 1970.
pub spec fn Stamp.days_since_1970(self) -> Int {
  mjd = @number - if @form == :jd { 24_000_005 * 10_000_000_000_000_000_000 } else { 0 }
  mjd - 40_587 * 100_000_000_000_000_000_000
}

// A stamp in seconds, as nanoseconds since 1970. GPS weeks began 3,657 days later.
pub spec fn Stamp.nanos_since_1970(self) -> Int {
  @number + if @form == :week { 3657 * 86_400 * 1_000_000_000 } else { 0 }
}

// Writing converts the instant, to GPS or else to its own scale. It has that conversion's mark or
// refusal, and its number is exact in seconds, or else the nearest 10^-14 days, a half going later.
pub proof fn stamp_is_written_as_defined(leaps: LeapTable, start: Instant, form: StampForm) {
  spec scale = if form == :week { Scale.gps } else { start.scale }
  claim if leaps.convert(start, scale) fails refusal {
    leaps.stamp(start, form) fails again and again == refusal
  }

  claim if leaps.convert(start, scale) returns instant {
    stamp = leaps.stamp(start, form)
    Label { day, nanos } = instant.label
    length = leaps.true_length(day, scale)
    stamp.form == form
      and stamp.scale == scale
      and stamp.is_provisional == instant.is_provisional
      and match form {
        :unix | :week => stamp.nanos_since_1970()
          == (day * 86_400 + min(nanos / 1_000_000_000, 86_399)) * 1_000_000_000
            + nanos % 1_000_000_000
        :mjd | :jd => stamp.days_since_1970()
          == (day * 100_000_000_000_000 + (nanos * 200_000 + length) / (2 * length)) * 1_000_000
      }
  }

  conversion_keeps_the_moment(leaps, start, scale)
}

// A stamp that's written reads back as the same nanosecond, with the same mark.
pub proof fn stamp_reads_back(leaps: LeapTable, start: Instant, form: StampForm) {
  claim if leaps.stamp(start, form) returns stamp {
    back = leaps.read_stamp(stamp)
    back == leaps.convert(start, stamp.scale)
      and back.is_provisional == stamp.is_provisional
      and leaps.elapsed(start, back).nanos == 0
  }

  conversion_keeps_the_moment(leaps, start, if form == :week { :gps } else { start.scale })
}

// Within one form and scale, a later instant never gets a smaller number, except from `earlier` to
// `later` within one repeated second.
pub proof fn stamps_follow_time(leaps: LeapTable, a: Instant, b: Instant, form: StampForm) {
  require form == :week or a.scale == b.scale

  claim if leaps.elapsed(a, b) returns span
      and span.nanos > 0
      and leaps.stamp(a, form) returns first
      and leaps.stamp(b, form) returns second {
    first.number < second.number
      or (first.showing == :earlier
        and second.showing == :later
        and first.number.floor_div(1_000_000_000) == second.number.floor_div(1_000_000_000))
  }

  if a.scale == b.scale and b.label < a.label { positions_rise(leaps, a.scale, b.label, a.label) }
}
