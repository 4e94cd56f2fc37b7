import ./slices { slice }

test "the clerk takes the closest slice, wherever it lies in the pile" {
  (near, middling, far) = (slice(".rrr"), slice("..rrr"), slice("....bbb"))
  expect closest(slice("rrr"), [near, middling, far]) == 0
  expect closest(slice("rrr"), [middling, far, near]) == 2
}

test "coffee can make a far card look close" {
  expect closest(slice("rrr"), [slice(".rrr"), slice("~~rr~")]) == 1
}

test "in a tie, the clerk takes the card that he comes to first" {
  (left, right, far) = (slice("rrr"), slice("..rrr"), slice("....bbb"))
  expect closest(slice(".rrr"), [left, right]) == 0
  expect closest(slice(".rrr"), [far, right, left, right]) == 1
}
