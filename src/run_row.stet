// The columns of a new row that come from the run itself. Only an accepted run can be made into
// one.
import json
import u128 { U128 }
import ./iovec
import ./verdict { AcceptedRun, Run }

pub type RunRow {
  pub readonly device: Text,
  pub readonly block_size: Int,
  pub readonly alignment: Int,
  pub readonly bytes_per_second: Int,
  pub readonly list_count: Int,
  pub readonly segment_count: Int,
  pub readonly total_bytes: U128,
  pub readonly lists: Text,
}

pub spec fn RunRow.holds(self, run: Run) -> Bool {
  @device == run.device
    and @block_size == run.block_size
    and @alignment == run.alignment
    and @bytes_per_second == run.bytes_per_second
    and @list_count == run.lists.size
    and @segment_count == run.lists.sum(list => list.size)
    and @total_bytes.value() == run.lists.sum(list => iovec.true_total(list))
    and json.spells(@lists, run.lists)
}

pub fn RunRow.new(accepted: AcceptedRun) -> RunRow {
  claim result.holds(accepted.run)

  run = accepted.run
  RunRow {
    device: run.device,
    block_size: run.block_size,
    alignment: run.alignment,
    bytes_per_second: run.bytes_per_second,
    list_count: run.lists.size,
    segment_count: run.lists.sum(list => list.size),
    total_bytes: accepted.total_bytes(),
    lists: json.encode(run.lists),
  }
}
