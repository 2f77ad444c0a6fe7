// The names of cars, trains, tracks and destinations.

pub const max_name_size = 20

// Padded with zeros, as it is in a page, so that reading a page allocates nothing for its names.
pub data Name { padded: [u8; max_name_size] }

pub Name is Ordered

pub Name is Shown {
  fn text(self) -> Text { @padded[..@padded.find_or_end(0)].utf8_lossy() }
}

pub Name is FromText {
  misfit = "has to be 1 to 20 letters, digits, dashes or underscores, and not start with a dash"

  fn read(text: Str) -> Name? { parse(text.bytes) }
}

// A name never has a space or starts with a dash, so it's always one plain word of a command.
pub fn parse(word: [u8]) -> Name? {
  if not 1 <= word.size <= max_name_size or word[0] == '-' { return none }
  if not word.all(byte => byte.is_letter() or byte.is_digit() or byte is '-' | '_') { return none }

  var padded = [u8(0); max_name_size]
  padded[..word.size].copy_from(word)
  Name { padded }
}

// Reading a page takes any bytes for a name.
pub fn Name.is_valid(self) -> Bool { parse(@padded[..@padded.find_or_end(0)]) == self }
