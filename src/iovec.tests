const most = u64.max_value()
const half: u64 = 1 << 63

fn segments(pairs: [(u64, u64)]) -> List<Segment> {
  pairs.map(((offset, length)) => Segment { offset, length })
}

test "a total of 2^64 - 1 fits, and one more byte doesn't" {
  expect find_crossing([]) is none
  expect find_crossing(segments([(0, half), (half, half - 1)])) is none
  expect find_crossing(segments([(0, half), (half, half)]))
    == Crossing { segment: 1, total: U128 { high: 1, low: 0 } }
}

test "the first segment to cross is named, even if a wrapped sum would end up small" {
  crossing = find_crossing(segments([(0, most), (0, 0), (0, most), (0, most), (0, 3)]))
  expect crossing?.segment == 2
  expect crossing.map(found => "{found.total}") == "36893488147419103230"
}

test "an offset and a length both have to be multiples of the alignment" {
  expect find_misaligned(segments([(0, 512), (1024, 0), (half, 4096)]), 512) is none
  expect find_misaligned(segments([(0, 512), (513, 512), (1, 1)]), 512) == 1
  expect find_misaligned(segments([(512, 511)]), 512) == 0
  expect find_misaligned(segments([(most, most)]), 1) is none
}

test "an alignment needn't be a power of two" {
  expect find_misaligned(segments([(520, 1040)]), 520) is none
  expect find_misaligned(segments([(1024, 1024)]), 520) == 0
}

test "segments may touch, in any order, but not share a byte" {
  expect find_overlap([]) is none
  expect find_overlap(segments([(8, 4), (0, 4), (4, 4)])) is none
  expect find_overlap(segments([(8, 4), (0, 4), (4, 5)])) == Overlap { earlier: 0, later: 2 }
  expect find_overlap(segments([(4, 4), (4, 4)])) == Overlap { earlier: 0, later: 1 }
  expect find_overlap(segments([(50, 1), (200, 1), (0, 100)])) == Overlap { earlier: 0, later: 2 }
}

test "an empty segment overlaps nothing, and hides no overlap" {
  expect find_overlap(segments([(0, 8), (4, 0), (4, 0), (0, 0)])) is none
  expect find_overlap(segments([(0, 8), (2, 0), (4, 8)])) == Overlap { earlier: 0, later: 2 }
}

test "a range that ends past 2^64 doesn't wrap round" {
  expect find_overlap(segments([(most - 1, 8), (0, 8)])) is none
  expect find_overlap(segments([(most - 4, 8), (most, 1)])) == Overlap { earlier: 0, later: 1 }
}

type Small = u64 where it <= 12

// This model has no formula for an overlap. It marks each byte, as the device would see it.
test "an overlap is found at the lowest byte that's used twice" (pairs: [(Small, Small)]) {
  list = pairs.map(((offset, length)) => Segment { offset, length })
  var users = List.filled(24, List<Int>())
  for at, segment in list {
    for byte in Int(segment.offset)..Int(segment.offset + segment.length) { users[byte].push(at) }
  }

  if users.first_where(of_byte => of_byte.size > 1) is some(sharers) {
    expect find_overlap(list) is some(found)
      and sharers.has(found.earlier)
      and sharers.has(found.later)
  } else {
    expect find_overlap(list) is none
  }
}
