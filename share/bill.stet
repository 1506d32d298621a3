// A utility bill, as the organizer enters it.
import ./dates { Period }
import ./money { Amount }

pub table Utility | label: Str {
  electricity     | "Electricity"
  gas             | "Gas"
  water           | "Water"
  heating         | "Heating"
  internet        | "Internet"
  trash           | "Trash"
  other           | "Other"
}

pub type Note = Text where it.char_count() <= 200, "Keep the note to 200 characters."

// `payer_id` is the housemate who paid it. A bill that names nobody goes to whoever closes it.
pub data Bill {
  utility: Utility = :electricity,
  period: Period,
  fixed: Amount,
  usage: Amount,
  note: Note = "",
  payer_id: Text? = none,
} where fixed.units + usage.units > 0, "Enter a fixed charge, a charge for use, or both."

// In cents.
pub fn Bill.total(self) -> Int { @fixed.units + @usage.units }
