// When two names are the same. Loading merges or refuses rows by these keys, and a reload finds
// things again by them. Since both use the same ones, no two of a catalog's variants are ever found
// at one place.
import unicode
import ./catalog { blank_label, size_attribute }
import ./sizes

// Two products, headings or descriptions are the same if they have the same key.
pub fn key(name: Str) -> Text { unicode.name_key(name) }

// Two cells or labels of this attribute are the same choice if they have the same key.
pub fn label_key(attribute: Size, label: Str) -> Text {
  name = if means_blank(label) { "" } else { label }
  if attribute == size_attribute { sizes.key(name) } else { key(name) }
}

// A cell that says what a blank one is shown as is the same as a blank one.
pub fn means_blank(cell: Str) -> Bool { cell.equals_no_case_ascii(blank_label) }
