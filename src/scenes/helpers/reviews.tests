// Reading the lab's comparison and export, and stalling a download.
import server/scenarios { Reply, TestClient, write_bytes_until }
import ./replies { rows_of }

pub fn figures_at(page: Reply, at: Int) -> List<Int> {
  ["block_size", "runs", "min", "median", "mean", "max"].map(
    name => page.int_at("items.{at}.{name}")
  )
}

// Each row is written as in comparison.csv, but a single run's `stddev` is null.
pub fn comparison(reviewer: TestClient, query: Str = "") -> List<Text> {
  page = reviewer.get("/comparison{query}")
  List.filled_by(page.int_at("items.size"), at => {
    figures = figures_at(page, at).map(figure => "{figure}").join(",")
    "{page.text_at("items.{at}.device")},{figures},{page.json_at("items.{at}.stddev")}"
  })
}

// Returns the sheet's rows, with its header first.
pub fn exported(reviewer: TestClient, query: Str = "") -> List<List<Text>> {
  rows_of(reviewer.get("/runs.csv{query}"))
}

// Asks for a full export on a new connection with this name, and reads none of it.
pub fn stall(reviewer: TestClient, connection: Str, path: Str = "/runs.csv") {
  headers = reviewer.headers.map(((name, value)) => "{name}: {value}\r\n").join("")
  request = "GET {path} HTTP/1.1\r\nhost: 127.0.0.1\r\nconnection: close\r\n{headers}\r\n"
  _ = write_bytes_until(connection, request, 0s, _ => true)
}

pub fn read_to_end(connection: Str) -> Reply {
  write_bytes_until(connection, "", 10s, reply => reply.is_closed())
}
