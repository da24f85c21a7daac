// What a query string asks of a list, a comparison or an export.
import error
import format
import sql
import url
import server/db { PageRequest }
import server/http { Later, Request }
import server/owned
import ./access { Runs }
import ./names { Device }
import ./verdict { BlockSize }

// Reads a list's `after` and `limit`.
pub type Paging = owned.Wanted<100>

// As in ?device=sda&device=sdb&block_size=4096. With no device, it picks them all.
pub type FilterFields { device: List<Device> = [], block_size: BlockSize? = none }

// An empty `block_size` mustn't pick them all.
pub FilterFields is http.Query { null_is_none = false }

// A handler takes these unread, and passes them to a function below. One input that read the whole
// query by hand would be shorter, but the privacy tests could then no longer make up its values.
pub type SentFilter = Later<FilterFields>
pub type SentPaging = Later<Paging>

// Only those functions make one, so runs are never filtered by a query with an unknown parameter.
pub type Filter { fields: FilterFields }

pub fn read_filter(request: Request, filter: SentFilter) -> Filter {
  refuse_unknown(request, names_of<FilterFields>)
  Filter { fields: filter.read() }
}

pub fn read_filter_and_page(
  request: Request,
  filter: SentFilter,
  paging: SentPaging,
) -> (Filter, PageRequest) {
  refuse_unknown(request, names_of<FilterFields> + names_of<Paging>)
  (Filter { fields: filter.read() }, paging.read().page())
}

const names_of<T: http.Query>: List<Str> = format.names_of<T, http.InQuery>()

// The library would ignore such a parameter, and a mistyped filter would then pick every run.
fn refuse_unknown(request: Request, known: [Str]) {
  for param in url.parse_query(request.target().cut('?').1 else "") {
    if not known.has(param.name) {
      unknown = error.bad_request("isn't a known parameter", code: "unknown_name")
      fail error.with_field(unknown, param.name)
    }
  }
}

pub fn Filter.applied_to(self, take runs: sql.Rows<Runs>) -> sql.Rows<Runs> {
  var picked = runs
  if not @fields.device.is_empty() { picked = picked.where("device = any({@fields.device})") }
  if @fields.block_size is some(block_size) { picked = picked.where("block_size = {block_size}") }
  picked
}
