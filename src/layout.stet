// Lays out text for the screen.
import unicode/wrapping

pub const columns = 78

// Wraps a paragraph to fit the screen.
pub fn prose(text: Str) -> Text {
  wrapping.at_spaces(text.replace("\n", " "), F64(columns), word => F64(word.size)).join("\n")
}

pub fn page(paragraphs: [Text]) -> Text { paragraphs.join("\n\n") }

// Joins the items as a sentence would, as in "Bram, Ines and Pim".
pub fn listed(items: [Text]) -> Text {
  claim every item in items { result.contains(item) }

  if items.size < 2 { return items.join("") }
  "{items[..items.size - 1].join(", ")} and {items[items.size - 1]}"
}
