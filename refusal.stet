part of leaptime

pub type Reason =
  | malformed
  | no_such_label
  | before_table
  | out_of_range
  | unknown_smear
  | ambiguous

// Why a table gave no answer. If it's provisional, a newer table might give one.
pub data Refusal { reason: Reason, is_provisional: Bool = false }

fn Refusal.provisional_if(self, condition: Bool) -> Refusal {
  Refusal { ..self, is_provisional: @is_provisional or condition }
}

Refusal is Shown {
  fn text(self) -> Text {
    words = match @reason {
      :malformed => "expected a time and a scale, as in 2016-12-31T23:59:60.5 UTC, or a stamp, "
        + "as in unix 1483228800.25 UTC, week 1930 17.5 GPS, mjd 57753.75 TT or jd 2457754.25 TT, "
        + "with at most 9 decimals of a second"
      :no_such_label => "that time scale has no such second"
      :before_table => "the time is earlier than the leap second table covers"
      :out_of_range => "the time is outside the years 0 to 9999"
      :unknown_smear => "the leap second table has no smear of that name"
      :ambiguous => "that Unix second was repeated, so it needs earlier or later after its scale"
    }

    "{words}{mark(@is_provisional)}"
  }
}
