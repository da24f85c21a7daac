// The checks on one scatter-gather list. The claims' arithmetic is exact, so they state the rules
// with no wraparound, and share no helper with the code that they judge.
import json { Json }
import u128 { U128 }

// The bytes from `offset` up to, but not including, `offset + length`.
pub data Segment is Json { offset: u64, length: u64 }

// ## Total length

pub spec fn true_total(list: [Segment]) -> Int { list.sum(segment => segment.length) }
pub spec fn fits_64_bits(list: [Segment]) -> Bool { true_total(list) <= (1 << 64) - 1 }

// `total` is the sum of the lengths up to and including that segment's.
pub data Crossing { segment: Int, total: U128 }

pub spec fn is_first_crossing(list: [Segment], crossing: Crossing) -> Bool {
  0 <= crossing.segment < list.size
    and fits_64_bits(list[..crossing.segment])
    and not fits_64_bits(list[..crossing.segment + 1])
    and crossing.total.value() == true_total(list[..crossing.segment + 1])
}

// Finds the first segment that takes the list's total length past 2^64 - 1.
pub fn find_crossing(list: [Segment]) -> Crossing? {
  claim (result is none) == fits_64_bits(list)
  claim if result is some(crossing) { is_first_crossing(list, crossing) }

  var total = u128.zero
  for at, segment in list {
    invariant total.high == 0 and total.value() == true_total(list[..at])

    total = total.checked_add(U128 { low: segment.length }) else panic("two u64s fit in 128 bits")
    if total.high > 0 { return Crossing { segment: at, total } }
  }

  none
}

// ## Alignment

pub type Alignment = u64 where it >= 1

pub spec fn is_aligned(segment: Segment, alignment: Alignment) -> Bool {
  segment.offset % alignment == 0 and segment.length % alignment == 0
}

// Finds the first segment whose offset or length isn't a multiple of `alignment`.
pub fn find_misaligned(list: [Segment], alignment: Alignment) -> Int? {
  claim (result is none) == every segment in list { is_aligned(segment, alignment) }
  claim if result is some(at) {
    0 <= at < list.size
      and not is_aligned(list[at], alignment)
      and every segment in list[..at] { is_aligned(segment, alignment) }
  }

  list.find_where(segment => segment.offset % alignment != 0 or segment.length % alignment != 0)
}
