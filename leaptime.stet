// Instants tagged by time scale, with exact elapsed time across leap seconds.

pub module

must only panic explicitly

import ./label

pub type NanosOfDay = label.NanosOfDay

pub type Label = label.Label
