// Decides whether a run is accepted. Only this module can make an AcceptedRun.
import json { Json }
import u128 { U128 }
import ./iovec { Alignment, Crossing, Overlap, Segment }
import ./names { Device }

pub type BlockSize = Int where it >= 1
pub type Throughput = Int where it >= 0

// The scatter-gather list behind one I/O.
pub type SegmentList = List<Segment> where not it.is_empty(), "needs at least one segment"
pub type Lists = List<SegmentList> where not it.is_empty(), "needs at least one list"

// A run as a member reports it, before any of its lists is checked.
pub data Run is Json {
  device: Device,
  block_size: BlockSize,
  alignment: Alignment,
  bytes_per_second: Throughput,
  lists: Lists,
}

spec fn is_sound_list(list: [Segment], alignment: Alignment) -> Bool {
  iovec.fits_64_bits(list) and iovec.is_disjoint(list) and iovec.all_aligned(list, alignment)
}

pub spec fn is_sound(run: Run) -> Bool {
  every list in run.lists { is_sound_list(list, run.alignment) }
}

pub type AcceptedRun { pub readonly run: Run }
  claim is_sound(@run)

pub type Fault = total_overflow(Crossing) | misaligned(Int) | overlap(Overlap)

// `list` is a position in the run's lists.
pub data Rejection { list: Int, fault: Fault }

// The run really has this fault, and of all its faults, it's the one that NOTES.md says to name.
pub spec fn is_first_fault(rejection: Rejection, run: Run) -> Bool {
  if not 0 <= rejection.list < run.lists.size { return false }
  (earlier_lists, list) = (run.lists[..rejection.list], run.lists[rejection.list])
  is_first_faulty_list = (every each in run.lists { iovec.fits_64_bits(each) })
    and every each in earlier_lists { is_sound_list(each, run.alignment) }

  match rejection.fault {
    :total_overflow(crossing) => iovec.is_first_crossing(list, crossing)
      and every each in earlier_lists { iovec.fits_64_bits(each) }
    :misaligned(at) => is_first_faulty_list and iovec.is_first_misaligned(list, run.alignment, at)
    :overlap(pair) => is_first_faulty_list
      and iovec.all_aligned(list, run.alignment)
      and iovec.is_lowest_overlap(list, pair)
  }
}

pub type Verdict = accepted(AcceptedRun) | rejected(Rejection)

pub fn judge(take run: Run) -> Verdict {
  claim never panics
  claim (result is :accepted(_)) == is_sound(old run)
  claim if result is :accepted(accepted) { accepted.run == old run }
  claim if result is :rejected(rejection) { is_first_fault(rejection, old run) }

  // A list that long nearly always has an overlap too, which would hide it. So totals go first.
  for at, list in run.lists {
    if iovec.find_crossing(list) is some(crossing) {
      return :rejected(Rejection { list: at, fault: :total_overflow(crossing) })
    }
  }

  for at, list in run.lists {
    if iovec.find_misaligned(list, run.alignment) is some(segment) {
      return :rejected(Rejection { list: at, fault: :misaligned(segment) })
    }

    if iovec.find_overlap(list) is some(pair) {
      return :rejected(Rejection { list: at, fault: :overlap(pair) })
    }
  }

  :accepted(AcceptedRun { run })
}

// Each list's total fits in 64 bits, but the whole run's may not.
pub fn AcceptedRun.total_bytes(self) -> U128 {
  claim result.value() == @run.lists.sum(list => iovec.true_total(list))

  var total = u128.zero
  for list in @run.lists {
    for segment in list {
      total = total.checked_add(U128 { low: segment.length }) else panic("under 2^64 lists")
    }
  }

  total
}
