// What shows on the edge of one card, and how unlike two such edges look.

// The clerk reads an edge in this many columns, and sees nothing finer.
pub const columns = 40

pub type Marker = red | blue

// Coffee hides whatever is under it, so a stained spot doesn't say whether it has ink.
pub type Spot = bare | ink(Marker) | coffee

pub type Slice = [Spot; columns]

pub fn clash(a: Spot, b: Spot) -> Bool { a != b and a != :coffee and b != :coffee }

// The number of columns in which both cards can be seen, and look different.
pub fn difference(a: Slice, b: Slice) -> Int {
  claim result == range_list(0, columns).count(column => {
    a[column] != :coffee and b[column] != :coffee and a[column] != b[column]
  })

  var count = 0
  for column in 0..columns {
    if clash(a[column], b[column]) { count += 1 }
  }

  count
}
