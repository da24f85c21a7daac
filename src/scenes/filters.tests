// The query parameters of a list of runs, a comparison or an export.
import url
import server/scenarios { anonymous }
import /src/main { with_server }
import ./helpers/dataset_calls { make_dataset }
import ./helpers/people { add_member, sign_in }
import ./helpers/replies { is_refused_for, listed_names }
import ./helpers/reviews { comparison }
import ./helpers/runs { Lab, record, run_json, set_up_lab }

with main

test "a query parameter that a route doesn't take is refused by name, after 401 and 403" {
  with_server(() => {
    Lab { rae, ann, .. } = set_up_lab()
    expect make_dataset(rae, "all").status() == 201
    for (path, field) in [
      ("/comparison?device=sda&members=ann", "members"),
      ("/runs?member=ann", "member"),
      ("/runs.csv?devices=sda", "devices"),
      ("/runs.csv?limit=1", "limit"),
      ("/datasets/all/comparison?from=2030-01-01T00:00:00Z", "from"),
      ("/datasets/all/runs.csv?Device=sda", "Device"),
      ("/datasets/all/comparison.csv?blocksize=512", "blocksize"),
    ] {
      expect is_refused_for(rae.get(path), field)
      expect ann.get(path).status() == if field == "member" { 400 } else { 403 }
      expect anonymous().get(path).status() == 401
    }

    query = "?device=sda&device=sdb&block_size=4096&limit=1"
    next = rae.get("/comparison{query}").text_at("next")
    expect comparison(rae, query) == ["sda,4096,4,100,400,22725,90000,44851"]
    expect comparison(rae, "{query}&after={next}") == ["sdb,4096,1,500,500,500,500,null"]
  })
}

// A script sends this if its variable isn't set.
test "a filter with no value is refused, and doesn't pick every run" {
  with_server(() => {
    rae = set_up_lab().rae
    for field in ["device", "block_size"] {
      for query in ["{field}=", "{field}"] {
        expect is_refused_for(rae.get("/comparison?{query}"), field)
      }
    }
  })
}

test "a page's limit is from 1 to 100" {
  with_server(() => {
    rae = set_up_lab().rae
    expect make_dataset(rae, "all").status() == 201
    for path in ["/runs?limit=0", "/runs?limit=101", "/datasets?limit=0"] {
      expect is_refused_for(rae.get(path), "limit")
    }

    expect rae.get("/runs?limit=100").status() == 200
  })
}

test "a route that takes no filter ignores a parameter that it doesn't know" {
  with_server(() => {
    rae = set_up_lab().rae
    expect make_dataset(rae, "all").status() == 201
    expect listed_names(rae.get("/datasets?x=1")) == ["all"]
    shown = rae.get("/runs/1?x=1")
    expect shown.int_at("id") == 1 and shown.body == rae.get("/runs/1").body
  })
}

test "an unknown parameter is named before a bad filter, a bad limit or a missing dataset" {
  with_server(() => {
    rae = add_member("rae", :reviewer)
    for (path, field) in [
      ("/datasets/nope/comparison?x=1", "x"),
      ("/datasets/nope/comparison?limit=0", "limit"),
      ("/runs?limit=0&block_size=0&x=1", "x"),
      ("/runs?limit=0&block_size=0", "block_size"),
      ("/runs?after=%ff&block_size=0", "block_size"),
    ] {
      expect is_refused_for(rae.get(path), field)
    }
  })
}

table FilteredRoute  | path: Str                      | has_pages: Bool {
  runs               | "/runs"                        | true
  comparison         | "/comparison"                  | true
  export             | "/runs.csv"                    | false
  dataset_comparison | "/datasets/all/comparison"     | true
  dataset_export     | "/datasets/all/runs.csv"       | false
  dataset_figures    | "/datasets/all/comparison.csv" | false
}

// `near` is a name that's taken with something added, as in "device[]".
type Parameter =
  | device
  | block_size(has_value: Bool)
  | limit
  | after
  | near(Ending)
  | other(OtherName)

type Ending = Text where not it.is_empty()
type OtherName = Text where it is not "device" | "block_size" | "limit" | "after"

fn Parameter.sent(self) -> url.Param {
  (name, value): (Text, Text) = match self {
    :device => ("device", "sda")
    :block_size(has_value) => ("block_size", if has_value { "4096" } else { "" })
    :limit => ("limit", "100")
    :after => ("after", "")
    :near(ending) => ("device{ending}", "sda")
    :other(other) => (other, "sda")
  }

  url.Param { name, value }
}

type Parameters = List<Parameter> where it.size <= 4

test "every parameter of a list, a comparison or an export is either applied or refused by name" (
  parameters: Parameters,
) {
  set_time_limit(120s)
  with_server(() => {
    root = sign_in("root")
    for (device, block_size) in [("sda", 4096), ("other disk", 4096), ("sda", 987_654_321)] {
      _ = record(root, run_json(["0+512"], device, block_size))
    }

    expect make_dataset(root, "all").status() == 201
    sent = parameters.map(parameter => parameter.sent())
    names = sent.map(param => param.name)
    for route in FilteredRoute.all {
      reply = root.get("{route.path}?{url.build_query(sent)}")
      unknown = names.filter(name => {
        name is not "device" | "block_size" and not (route.has_pages and name is "limit" | "after")
      })

      // An empty `after` asks for the first page, however often it's sent.
      repeated = ["block_size", "limit"].filter(name => names.count(it => it == name) > 1)
      empty = names.filter(name => name == "block_size" and parameters.has(:block_size(false)))

      if unknown.first() is some(name) {
        // One that has no name, as in ?=sda, can only be refused.
        expect if name.is_empty() { reply.status() == 400 } else { is_refused_for(reply, name) }
      } else if not (repeated + empty).is_empty() {
        expect (repeated + empty).any(name => is_refused_for(reply, name))
      } else {
        expect reply.status() == 200
        expect reply.body.contains("other disk") != names.has("device")
        expect reply.body.contains("987654321") != names.has("block_size")
      }
    }
  })
}
