// Promises about which labels a table accepts, and which of them are provisional.

part of leaptime

// A uniform scale has every label but a second 60, whatever the table.
pub proof fn uniform_labels_are_accepted(leaps: LeapTable, label: Label, scale: Scale) {
  require scale is :tai | :gps | :tt

  claim (leaps.instant(label, scale) returns _) == (label.nanos < 86_400 * 1_000_000_000)
}

// A UTC label is accepted exactly if it's from the table's start on, and falls within its day,
// which has 86,400 seconds plus that day's leap second.
pub proof fn only_real_labels_are_accepted(
  leaps: LeapTable,
  start: Date,
  offset: Int,
  listed: [Leap],
  label: Label,
) {
  require leaps.is_made_from(start, offset, listed)

  spec leap = civil.net_before(listed, label.day + 1) - civil.net_before(listed, label.day)
  claim (leaps.instant(label, :utc) returns _)
    == (label.day >= start.day_number() and label.nanos < (86_400 + leap) * 1_000_000_000)
}

// The published list gives a new offset for the first of a month. No table, however it was made,
// lets that day end with a leap second, and so starts the offset a day late.
pub proof fn months_begin_with_a_plain_day(leaps: LeapTable, label: Label) {
  require label.date().day == 1, label.day >= leaps.calendar.first_day()

  claim (leaps.instant(label, :utc) returns _) == (label.nanos < 86_400 * 1_000_000_000)

  prove leaps.calendar.step_on(label.day) == 0
}

// A smeared label is accepted exactly if it isn't a second 60, and the clock's usual window
// would have closed for a leap second just before the table's start.
pub proof fn only_real_smeared_labels_are_accepted(
  leaps: LeapTable,
  smear: Smear,
  scale: Scale,
  label: Label,
) {
  require leaps.has_smear(smear), scale is :smeared(name) and name == smear.name

  claim (leaps.instant(label, scale) returns _)
    == (label.nanos < 86_400 * 1_000_000_000
      and label.count() >= smear.window.closes(leaps.calendar.first_day() - 1))
}

// The claims on `instant`, `convert` and `elapsed` say that an answer is provisional exactly if one
// of its instants already was, or has a label for which `is_provisional_at` is true. This says
// which labels those are.
pub proof fn provisional_labels_follow_the_expiry(
  leaps: LeapTable,
  smears: [Smear],
  label: Label,
  scale: Scale,
) {
  require leaps.has_smears(smears)

  claim leaps.is_provisional_at(label, scale) == match scale {
    :tai | :gps | :tt => false
    :utc => label.day >= leaps.expires.day_number()
    :smeared(name) => any smear in smears {
      smear.name == name and smear.is_provisional_at(label.count(), leaps.expires)
    }
  }
}
