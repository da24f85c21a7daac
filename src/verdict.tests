const most = u64.max_value()

fn run_of(alignment: Alignment, lists: [List<(u64, u64)>]) -> Run {
  Run {
    device: "nvme0n1",
    block_size: 4096,
    alignment,
    bytes_per_second: 1,
    lists: lists.map(pairs => pairs.map(((offset, length)) => Segment { offset, length })),
  }
}

test "two I/Os may cover the same bytes, and together pass 64 bits" {
  :accepted(accepted) = judge(run_of(1, [[(0, most)], [(0, most)]])) else panic("it's rejected")
  expect "{accepted.total_bytes()}" == "36893488147419103230"
}

test "a fault in the last list rejects the run" {
  expect judge(run_of(4, [[(0, 4)], [(0, 4), (4, 6)]]))
    is :rejected(Rejection { list: 1, fault: :misaligned(1) })
  expect judge(run_of(4, [[(0, 4)], [(4, 4), (0, 8)]]))
    is :rejected(Rejection { list: 1, fault: :overlap(Overlap { earlier: 0, later: 1 }) })
}

test "a total past the limit is named ahead of any other fault" {
  lists: List<List<(u64, u64)>> = [
    [(1, 4), (1, 4)],
    [(0, 4), (0, most), (0, most)],
    [(0, most), (0, 1)],
  ]
  expect judge(run_of(4, lists))
    is :rejected(Rejection { list: 1, fault: :total_overflow(Crossing { segment: 1, .. }) })
}

test "of other faults, the first list's is named, and its misalignment before its overlap" {
  expect judge(run_of(4, [[(0, 4), (0, 4)], [(1, 4)]]))
    is :rejected(Rejection { list: 0, fault: :overlap(_) })
  expect judge(run_of(4, [[(0, 4), (0, 4), (9, 4)]]))
    is :rejected(Rejection { list: 0, fault: :misaligned(2) })
}
