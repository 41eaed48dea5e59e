// Instants tagged by time scale, with exact elapsed time across leap seconds.

pub module

must only panic explicitly

import ./civil
import ./label

pub type Adjustment = civil.Adjustment

pub type NanosOfDay = label.NanosOfDay

pub type Label = label.Label
pub type Leap = civil.Leap
