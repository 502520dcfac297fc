// The map grid that a file says its coordinates are on.

type Key = epsg_number(Text) | whole_name(Text)

pub type Grid { pub readonly name: Text, key: Key }

const digits = ascii_set("0123456789")

// An EPSG number is kept as text, without its leading zeros, so that none is too long to compare.
fn key_of(name: Str) -> Key {
  number = name[name.trim_end_chars(digits).size..]
  if number.is_empty() or not name.lower_ascii().contains("epsg") { return :whole_name(name) }
  :epsg_number(number.trim_start_chars("0"))
}

pub fn Grid.new(name: Str) -> Grid { Grid { name, key: key_of(name) } }

pub fn Grid.is_same_as(self, other: Grid) -> Bool { @key == other.key }
