// What a list says about each part, whichever lines and units it's in.
import unicode
import ./export/problem { Problem }
import ./visible

pub data PartDetails { description: Text, unit_of_measure: Text }

pub type Catalog { by_part: Map<Text, PartDetails> }

pub fn Catalog.new() -> Catalog { Catalog { by_part: Map() } }

// Adds what one line says. Quantities are never converted, so a part can't have two measures.
pub fn Catalog.add(edit self, part: Str, description: Str, unit_of_measure: Str) {
  edit details = @by_part.get_or_insert(part, PartDetails { description: "", unit_of_measure })
  if not unicode.equals_no_case(details.unit_of_measure, unit_of_measure) {
    fail Problem.mixed_units(part, unit_of_measure, details.unit_of_measure)
  }

  if details.description.is_empty() and not visible.form(description).is_empty() {
    details.description = description
  }
}

pub fn Catalog.details_of(self, part: Str) -> read PartDetails {
  @by_part.get(part) else panic("the catalog has every part of the list")
}
