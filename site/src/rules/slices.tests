// Reads a picture of a slice's first columns: r and b are ink, ~ is coffee, and the rest is bare.
pub fn slice(picture: Str) -> Slice {
  var spots: Slice = [:bare; columns]
  for column, letter in picture.bytes {
    spots[column] = match letter {
      'r' => :ink(:red)
      'b' => :ink(:blue)
      '~' => :coffee
      else => :bare
    }
  }

  spots
}

test "a stripe that moves by a column differs at both of its ends" {
  expect difference(slice("rrr.."), slice("rrr..")) == 0
  expect difference(slice("rrr.."), slice(".rrr.")) == 2
  expect difference(slice("rrr.."), slice("..rrr")) == 4
}

test "another color counts once in each column" {
  expect difference(slice("rrr."), slice("bbb.")) == 3
  expect difference(slice("rrr."), slice(".bbb")) == 4
}

test "a column is skipped if either card has coffee on it" {
  expect difference(slice("rrr.."), slice("~~rrr")) == 2
  expect difference(slice("rrr~."), slice("~~rrr")) == 1
}
