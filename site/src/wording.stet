// How figures are written, so that every screen writes them alike.
import ../../share/charter { Terms }

pub fn promise(terms: Terms) -> Text {
  "Promised {terms.speed} knots in winds up to force {terms.max_wind} and waves up to {terms.max_waves} m."
}
