// The comparison's figures, and how they're rounded.
import big { Integer }
import /src/main { with_server }
import /src/verdict
import ./helpers/people { add_member, sign_in }
import ./helpers/replies { listed_ids }
import ./helpers/reviews { figures_at }
import ./helpers/runs { record, run_json }

with main

test "reviewers compare everyone's runs by device and block size" {
  with_server(() => {
    (ann, rae) = (add_member("ann"), add_member("rae", :reviewer))
    for speed in [1000, 100, 301, 200] { _ = record(ann, run_json(["0+512"], "sdb", 4096, speed)) }
    for speed in [90, 10, 20] { _ = record(rae, run_json(["0+512"], "sda", 4096, speed)) }
    _ = record(ann, run_json(["0+512"], "sdb", 512, 7))

    page = rae.get("/comparison?limit=2")
    expect page.text_at("items.0.device") == "sda" and page.text_at("items.1.device") == "sdb"
    expect figures_at(page, 0) == [4096, 3, 10, 20, 40, 90]
    expect figures_at(page, 1) == [512, 1, 7, 7, 7, 7]
    rest = rae.get("/comparison?after={page.text_at("next")}")
    expect figures_at(rest, 0) == [4096, 4, 100, 251, 400, 1000]

    expect rae.get("/comparison?device=sdb&block_size=4096").json_at("items")
      == rest.json_at("items")
    expect rae.get("/comparison?device=sdz").int_at("items.size") == 0
    expect ann.get("/comparison").status() == 403
  })
}

test "a comparison is exact at the largest throughput" {
  with_server(() => {
    (root, top) = (sign_in("root"), Int.max_value())
    for speed in [top, top - 2] {
      _ = record(root, run_json(["0+512"], bytes_per_second: speed))
    }

    expect figures_at(root.get("/comparison"), 0) == [4096, 2, top - 2, top - 1, top - 1, top]
  })
}

test "a median or a mean that ends in a half is rounded up, and less than a half is rounded down" {
  top = Int.max_value()
  (speeds, median, mean): (List<Int>, Int, Int) = each(
    ([0, 1], 1, 1),
    ([2, 3], 3, 3),  // Rounding a half to even would give 2.
    ([0, 0, 1], 0, 0),
    ([0, 1, 1], 1, 1),
    ([top - 1, top], top, top),
    ([top - 1, top - 1, top], top - 1, top - 1),
  )
  with_server(() => {
    root = sign_in("root")
    for speed in speeds {
      _ = record(root, run_json(["0+512"], bytes_per_second: speed))
    }

    figures = root.get("/comparison")
    expect figures.int_at("items.0.median") == median and figures.int_at("items.0.mean") == mean
  })
}

test "a standard deviation is rounded exactly, with halves up, and a single run has none" {
  top = Int.max_value()
  (speeds, stddev): (List<Int>, Text) = each(
    ([500], "null"),
    ([7, 7], "0"),
    ([100, 200], "71"),
    ([100, 200, 600, 90_000], "44851"),
    ([0, 0, 0, 1], "1"),     // 0.5
    ([0, 0, 0, 5], "3"),     // 2.5
    ([0, 0, 0, 0, 1], "0"),  // 0.447
    ([0, 0, 0, top], "4611686018427387904"),
    ([top, top, top, top - 1], "1"),
    ([0, top], "6521908912666391105"),
    // These two are within 1e-18 of a half, and on either side of it.
    ([0, 2015874949414289041], "1425438846754932241"),
    ([0, 4866752642924153522], "3441313796169221281"),
  )
  with_server(() => {
    root = sign_in("root")
    for speed in speeds {
      _ = record(root, run_json(["0+512"], bytes_per_second: speed))
    }

    expect root.get("/comparison").json_at("items.0.stddev") == stddev
  })
}

// It takes no root and rounds nothing. `stddev` is right if the variance is at least
// (stddev - 0.5)^2 and less than (stddev + 0.5)^2, and here all three are scaled to whole numbers.
fn is_stddev_of(stddev: Int, speeds: [Int]) -> Bool {
  var squared_gaps = Integer.from_int(0)
  for at, speed in speeds {
    for earlier in speeds[..at] {
      squared_gaps = squared_gaps.add(Integer.from_int(speed - earlier).pow(2))
    }
  }

  variance = squared_gaps.mul_int(4)
  [low, high] = [-1, 1].map(side => {
    Integer.from_int(stddev)
      .mul_int(2)
      .add_int(side)
      .pow(2)
      .mul_int(speeds.size * (speeds.size - 1))
  }) else panic("there are two sides")

  (stddev == 0 or low.compare(variance) <= 0) and variance.compare(high) < 0
}

type Speeds = List<verdict.Throughput> where 2 <= it.size <= 6

test "the standard deviation of any throughputs is the nearest whole number" (speeds: Speeds) {
  with_server(() => {
    root = sign_in("root")
    for speed in speeds {
      _ = record(root, run_json(["0+512"], bytes_per_second: speed))
    }

    expect is_stddev_of(root.get("/comparison").int_at("items.0.stddev"), speeds)
  })
}

test "devices whose names differ only by case are kept apart" {
  with_server(() => {
    root = sign_in("root")
    ids = ["sda", "SDA"].map(device => record(root, run_json(["0+512"], device)))
    expect root.get("/comparison").int_at("items.size") == 2
    expect listed_ids(root.get("/runs?device=sda")) == [ids[0]]
  })
}
