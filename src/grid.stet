// The map grid that a file says its coordinates are on.

type Key = epsg_number(Text) | whole_name(Text)

pub type Grid { pub readonly name: Text, key: Key }

const digits = ascii_set("0123456789")

// An EPSG code has at least four digits, so a shorter number is only a version or a zone.
fn may_have_code(text: Str) -> Bool {
  var run = 0
  for byte in text.bytes {
    run = if byte.is_digit() { run + 1 } else { 0 }
    if run == 4 { return true }
  }

  false
}

// An EPSG number is kept as text, without its leading zeros, so that none is too long to compare.
fn key_of(name: Str) -> Key {
  start = name.trim_end_chars(digits)
  number = name[start.size..]
  if number.is_empty() or not name.lower_ascii().contains("epsg") { return :whole_name(name) }

  // The last number needn't be the grid's. In EPSG:31982+5773, it's the code for heights.
  if may_have_code(start) { return :whole_name(name) }
  :epsg_number(number.trim_start_chars("0"))
}

pub fn Grid.new(name: Str) -> Grid { Grid { name, key: key_of(name) } }

pub fn Grid.is_same_as(self, other: Grid) -> Bool { @key == other.key }
