const most = u64.max_value()
const half: u64 = 1 << 63

fn segments(pairs: [(u64, u64)]) -> List<Segment> {
  pairs.map(((offset, length)) => Segment { offset, length })
}

test "a total of 2^64 - 1 fits, and one more byte doesn't" {
  expect find_crossing([]) is none
  expect find_crossing(segments([(0, half), (half, half - 1)])) is none
  expect find_crossing(segments([(0, half), (half, half)]))
    == Crossing { segment: 1, total: U128 { high: 1, low: 0 } }
}

test "the first segment to cross is named, even if a wrapped sum would end up small" {
  crossing = find_crossing(segments([(0, most), (0, 0), (0, most), (0, most), (0, 3)]))
  expect crossing?.segment == 2
  expect crossing.map(found => "{found.total}") == "36893488147419103230"
}

test "an offset and a length both have to be multiples of the alignment" {
  expect find_misaligned(segments([(0, 512), (1024, 0), (half, 4096)]), 512) is none
  expect find_misaligned(segments([(0, 512), (513, 512), (1, 1)]), 512) == 1
  expect find_misaligned(segments([(512, 511)]), 512) == 0
  expect find_misaligned(segments([(most, most)]), 1) is none
}

test "an alignment needn't be a power of two" {
  expect find_misaligned(segments([(520, 1040)]), 520) is none
  expect find_misaligned(segments([(1024, 1024)]), 520) == 0
}
