// What the firm issues. A report has its own copy of the figures and of what they came to, so
// neither a later correction nor a change to the sums can reach it.
import ./figures { Figures }
import ./performance { Assessment }
import ./working { Working }

pub type Remarks = Text where it.char_count() <= 2_000, "Keep the remarks to 2,000 characters."

// A voyage's reports are numbered from 1.
pub data Report {
  key number: Int,
  issued_at: Moment,
  analyst: Text,
  remarks: Remarks,
  figures: Figures,
  found: Assessment,
  working: Working,
}
