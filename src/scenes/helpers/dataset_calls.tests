// Making a dataset, and reading what it holds.
import json
import server/scenarios { Reply, TestClient }
import ./replies { rows_of }

// `fields` are the others of the body, as in `"block_size":512`.
pub fn make_dataset(reviewer: TestClient, name: Str, fields: Str = "") -> Reply {
  comma = if fields.is_empty() { "" } else { "," }
  reviewer.post("/datasets", "\{\"name\":{json.quote(name)}{comma}{fields}}")
}

pub fn between(from: Str, until: Str) -> Text { "\"from\":\"{from}\",\"until\":\"{until}\"" }

pub fn excluding(ids: [Int], reason: Str = "mistyped throughput") -> Text {
  exclusions = ids.map(id => json.object().put("id", id).put("reason", reason).finish())
  "\"exclude\":[{exclusions.join(",")}]"
}

pub const dataset_routes: List<Text> = ["", "/comparison", "/runs.csv", "/comparison.csv"]

pub fn held_ids(reviewer: TestClient, name: Str, query: Str = "") -> List<Int> {
  rows = rows_of(reviewer.get("/datasets/{name}/runs.csv{query}"))
  rows[1..].map(row => row[0].to_int() else panic("it isn't an id"))
}

// Returns the rows of the dataset's comparison.csv, which have to agree with its comparison.
pub fn compared(reviewer: TestClient, name: Str, query: Str = "") -> List<Text> {
  rows = rows_of(reviewer.get("/datasets/{name}/comparison.csv{query}"))
  expect rows[0].join(",") == "device,block_size,runs,min,median,mean,max,stddev"

  page = reviewer.get("/datasets/{name}/comparison{query}")
  expect page.int_at("items.size") == rows.size - 1
  for at, row in rows[1..] {
    for column, cell in row {
      expect page.json_at("items.{at}.{rows[0][column]}").trim_chars(`"`)
        == if cell.is_empty() { "null" } else { cell.trim_prefix("'") }
    }
  }

  rows[1..].map(row => row.join(","))
}

// Returns the dataset's description, its comparison and both downloads.
pub fn answers_of(reviewer: TestClient, name: Str) -> List<Text> {
  dataset_routes.map(route => {
    reply = reviewer.get("/datasets/{name}{route}")
    expect reply.status() == 200
    reply.body
  })
}
