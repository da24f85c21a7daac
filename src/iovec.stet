// The checks on one scatter-gather list. The claims' arithmetic is exact, so they state the rules
// with no wraparound, and share no helper with the code that they judge.
import json { Json }
import u128 { U128 }

// The bytes from `offset` up to, but not including, `offset + length`.
pub data Segment is Json { offset: u64, length: u64 }

// ## Total length

pub spec fn true_total(list: [Segment]) -> Int { list.sum(segment => segment.length) }
pub spec fn fits_64_bits(list: [Segment]) -> Bool { true_total(list) <= (1 << 64) - 1 }

// `total` is the sum of the lengths up to and including that segment's.
pub data Crossing { segment: Int, total: U128 }

pub spec fn is_first_crossing(list: [Segment], crossing: Crossing) -> Bool {
  0 <= crossing.segment < list.size
    and fits_64_bits(list[..crossing.segment])
    and not fits_64_bits(list[..crossing.segment + 1])
    and crossing.total.value() == true_total(list[..crossing.segment + 1])
}

// Finds the first segment that takes the list's total length past 2^64 - 1.
pub fn find_crossing(list: [Segment]) -> Crossing? {
  claim (result is none) == fits_64_bits(list)
  claim if result is some(crossing) { is_first_crossing(list, crossing) }

  var total = u128.zero
  for at, segment in list {
    invariant total.high == 0 and total.value() == true_total(list[..at])

    total = total.checked_add(U128 { low: segment.length }) else panic("two u64s fit in 128 bits")
    if total.high > 0 { return Crossing { segment: at, total } }
  }

  none
}

// ## Alignment

pub type Alignment = Int where it >= 1

pub spec fn is_aligned(segment: Segment, alignment: Alignment) -> Bool {
  segment.offset % alignment == 0 and segment.length % alignment == 0
}

pub spec fn all_aligned(list: [Segment], alignment: Alignment) -> Bool {
  every segment in list { is_aligned(segment, alignment) }
}

pub spec fn is_first_misaligned(list: [Segment], alignment: Alignment, at: Int) -> Bool {
  0 <= at < list.size and not is_aligned(list[at], alignment) and all_aligned(list[..at], alignment)
}

// Finds the first segment whose offset or length isn't a multiple of `alignment`.
pub fn find_misaligned(list: [Segment], alignment: Alignment) -> Int? {
  claim (result is none) == all_aligned(list, alignment)
  claim if result is some(at) { is_first_misaligned(list, alignment, at) }

  unit = u64(alignment)
  list.find_where(segment => segment.offset % unit != 0 or segment.length % unit != 0)
}

// ## Overlap

// Segments that only touch share no byte, and nor does an empty one.
pub spec fn share_a_byte(a: Segment, b: Segment) -> Bool {
  max(a.offset, b.offset) < min(a.offset + a.length, b.offset + b.length)
}

pub spec fn is_disjoint(list: [Segment]) -> Bool {
  every later in 0..list.size {
    every earlier in 0..later { not share_a_byte(list[earlier], list[later]) }
  }
}

// Two positions in a list.
pub data Overlap { earlier: Int, later: Int }

pub spec fn is_overlap(list: [Segment], overlap: Overlap) -> Bool {
  0 <= overlap.earlier < overlap.later < list.size
    and share_a_byte(list[overlap.earlier], list[overlap.later])
}

// Two segments that overlap do so from the larger of their offsets.
pub spec fn is_lowest_overlap(list: [Segment], overlap: Overlap) -> Bool {
  if not is_overlap(list, overlap) { return false }
  lowest = max(list[overlap.earlier].offset, list[overlap.later].offset)
  every later in 0..list.size {
    every earlier in 0..later {
      if share_a_byte(list[earlier], list[later]) {
        lowest <= max(list[earlier].offset, list[later].offset)
      }
    }
  }
}

// Finds two segments that share the lowest byte that any do. In order of offset, it's enough to
// compare neighbors.
pub fn find_overlap(list: [Segment]) -> Overlap? {
  claim (result is none) == is_disjoint(list)
  claim if result is some(overlap) { is_lowest_overlap(list, overlap) }

  order = nonempty_by_offset(list)
  for next in 1..order.size {
    // Each segment so far ends before any later one begins, so the last reaches furthest.
    invariant every j in 0..next {
      every i in 0..j {
        list[order[i]].offset + list[order[i]].length <= list[order[j]].offset
      }
    }

    (low, high) = (order[next - 1], order[next])

    // This subtracts, since a segment's end may not fit in 64 bits.
    if list[high].offset - list[low].offset < list[low].length {
      return Overlap { earlier: min(low, high), later: max(low, high) }
    }
  }

  none
}

// Returns the segments' positions in order of offset. It leaves out the empty segments, since one
// could stand between two that overlap.
fn nonempty_by_offset(list: [Segment]) -> List<Int> {
  claim every at in result { 0 <= at < list.size and list[at].length > 0 }
  claim every at in 0..list.size { list[at].length == 0 or result.has(at) }
  claim every j in 0..result.size {
    every i in 0..j {
      result[i] != result[j] and list[result[i]].offset <= list[result[j]].offset
    }
  }

  var order = List<Int>()
  for at, segment in list {
    invariant order.all_distinct(each => each) and every each in order { each < at }

    if segment.length > 0 { order.push(at) }
  }

  order.sort_by(at => list[at].offset)
  order
}
