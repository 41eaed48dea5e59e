part of leaptime

const nanos_per_week = 7 * nanos_per_day

// Prints as "unix 1483228799.5 UTC later".
Stamp is Shown {
  fn text(self) -> Text {
    digits = match @form {
      :unix => fixed_point.text(@number, :second)
      :week => week_text(@number)
      :mjd | :jd => fixed_point.text(@number, :day)
    }

    choice = if @showing is some(showing) { " {showing.name}" } else { "" }
    "{@form.name} {digits} {@scale}{choice}{mark(@is_provisional)}"
  }
}

// Reads a stamp whose mark has been cut off. Returns none if the text is malformed.
fn Stamp.parse(text: Str, is_provisional: Bool) -> Stamp? {
  (form_name, rest) = text.cut(' ')
  form = try StampForm.from_name(form_name)
  (tagged, showing) = cut_showing(try rest)
  (digits, scale_name) = tagged.cut_last(' ')
  scale = try Scale.parse(try scale_name)
  if showing is not none and form != :unix { return none }
  if form == :week and scale != :gps { return none }
  number = try match form {
    :unix => fixed_point.parse(digits, :second)
    :week => parse_week(digits)
    :mjd | :jd => fixed_point.parse(digits, :day)
  }

  Stamp { form, number, scale, showing, is_provisional }
}

fn cut_showing(text: Str) -> (Str, Showing?) {
  (front, last_word) = text.cut_last(' ')
  if last_word is some(word) and Showing.from_name(word) is some(showing) {
    return (front, showing)
  }

  (text, none)
}

// Prints as "1930 17.5". Before week 0, the seconds still count up from the week's start.
fn week_text(nanos: Parts) -> Text {
  "{nanos.floor_div(nanos_per_week)} {fixed_point.text(nanos.floor_mod(nanos_per_week), :second)}"
}

// Undoes `week_text`.
fn parse_week(text: Str) -> Parts? {
  (week_digits, rest) = text.cut(' ')
  second_digits = try rest
  if week_digits.has('.') or second_digits.has('-') { return none }
  weeks = try fixed_point.parse(week_digits, :week)
  nanos = try fixed_point.parse(second_digits, :second)
  if nanos < nanos_per_week { weeks * nanos_per_week + nanos } else { none }
}
