// A small world for generated tests, with so few places and years that outlines often overlap.
import ./gardens { Span }
import ./history { Year }
import ./overlay { Outline, Role }
import ./shapes { box, outline }

pub type Along = Int where 0 <= it <= 5  // Meters, along either axis.
pub type Recent = Year where 2020 <= it <= 2029

// What an outline says of its ground.
pub type Mark = garden(Recent?, Recent?) | east | west | cleared(Recent) | regrown(Recent)

// The two years may have been drawn in either order.
pub fn span_between(a: Recent?, b: Recent?) -> Span {
  if gardens.is_in_order(a, b) { Span { first: a, last: b } } else { Span { first: b, last: a } }
}

pub fn Mark.role(self) -> Role {
  match self {
    :garden(a, b) => :garden(span_between(a, b))
    :east => :named_area("East")
    :west => :named_area("West")
    :cleared(year) => :clearing(year)
    :regrown(year) => :regrowth(year)
  }
}

// The territory is a strip 1 meter wide and 4 long, and each outline is a stretch of it.
pub fn strip(stretches: [(Role, Along, Along)]) -> List<Outline> {
  [outline(:territory, box(0, 0, 4, 1))]
    + stretches.map(((role, west, east)) => outline(role, box(west, 0, east, 1)))
}

pub fn marked_strip(marked: [(Mark, Along, Along)]) -> List<Outline> {
  strip(marked.map(((mark, west, east)) => (mark.role(), west, east)))
}
