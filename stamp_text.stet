part of leaptime

// Prints as "unix 1483228799.5 UTC later".
Stamp is Shown {
  fn text(self) -> Text {
    choice = if @showing is some(showing) { " {showing.name}" } else { "" }
    "{@form.name} {fixed_point.text(@number, :second)} {@scale}{choice}{mark(@is_provisional)}"
  }
}

// Returns none if the text is malformed.
fn Stamp.parse(text: Str) -> Stamp? {
  (form_name, rest) = text.trim_suffix(provisional_mark).cut(' ')
  form = try StampForm.from_name(form_name)
  (tagged, showing) = cut_showing(try rest)
  (digits, scale_name) = tagged.cut_last(' ')
  scale = try Scale.parse(try scale_name)
  number = try fixed_point.parse(digits, :second)
  Stamp { form, number, scale, showing, is_provisional: text.ends_with(provisional_mark) }
}

fn cut_showing(text: Str) -> (Str, Showing?) {
  (front, last_word) = text.cut_last(' ')
  if last_word is some(word) and Showing.from_name(word) is some(showing) {
    return (front, showing)
  }

  (text, none)
}
