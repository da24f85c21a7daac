// Listing and showing saved runs, and who may see them.
import server/scenarios { anonymous }
import /src/access { Role }
import /src/main { with_server }
import ./helpers/people { add_member, change_member, member_path, sign_in }
import ./helpers/replies { listed_ids }
import ./helpers/reviews { exported }
import ./helpers/runs { half, most, record, run_json }

with main

test "a run reads back exactly, even with the largest numbers" {
  with_server(() => {
    ann = add_member("ann")
    body = run_json(["{most}+{most}", "{half}+3 0+{half}"], "sda", 512, Int.max_value(), 1)
    id = record(ann, body.replace(`"length":3`, `"length":"3"`))

    run = ann.get("/runs/{id}")
    expect run.text_at("member") == "ann" and run.text_at("device") == "sda"
    expect run.int_at("block_size") == 512 and run.int_at("alignment") == 1
    expect run.int_at("bytes_per_second") == Int.max_value()
    expect run.int_at("list_count") == 2 and run.int_at("segment_count") == 3
    expect run.text_at("total_bytes") == "27670116110564327426"
    expect body.ends_with("\"lists\":{ann.get("/runs/{id}/lists").body}}")
  })
}

test "reviewers see every run, and a member only their own" {
  with_server(() => {
    (ann, bo, rae) = (add_member("ann"), add_member("bo"), add_member("rae", :reviewer))
    (anns, bos) = (record(ann, run_json(["0+512"])), record(bo, run_json(["0+512"])))
    expect listed_ids(ann.get("/runs")) == [anns] and listed_ids(rae.get("/runs")) == [bos, anns]
    for path in ["/runs/{anns}", "/runs/{anns}/lists"] {
      expect [ann, rae, bo, anonymous()].map(each => each.get(path).status())
        == [200, 200, 404, 401]
    }
  })
}

test "a reviewer or an admin who's made a member loses the sight of others' runs at once" {
  role = each(Role.reviewer, :admin)
  with_server(() => {
    (root, ann, rae) = (sign_in("root"), add_member("ann"), add_member("rae", role))
    anns = [record(ann, run_json(["0+512"])), record(ann, run_json(["0+512"]))]
    raes = record(rae, run_json(["0+512"]))
    next_page = "/runs?after={rae.get("/runs?limit=1").text_at("next")}"
    paths = ["/runs/{anns[0]}", "/runs/{anns[0]}/lists", "/comparison", "/runs.csv"]
    expect paths.map(path => rae.get(path).status()) == [200, 200, 200, 200]
    expect listed_ids(rae.get(next_page)) == [anns[1], anns[0]]

    // She keeps her session, and a cursor from when she could see more.
    expect change_member(root, member_path("rae"), `{"role":"member"}`).status() == 204
    expect paths.map(path => rae.get(path).status()) == [404, 404, 403, 403]
    expect listed_ids(rae.get("/runs")) == [raes] and listed_ids(rae.get(next_page)) == []
  })
}

test "a disabled member's runs stay, under their name" {
  with_server(() => {
    root = sign_in("root")
    id = record(add_member("ann"), run_json(["0+512"]))
    paths = ["/runs", "/runs/{id}", "/runs/{id}/lists", "/comparison", "/runs.csv"]
    before = paths.map(path => root.get(path).body)

    expect change_member(root, member_path("ann"), `{"disabled":true}`).status() == 204
    expect paths.map(path => root.get(path).body) == before
    expect root.get("/runs/{id}").text_at("member") == "ann" and exported(root)[1][1] == "ann"
  })
}

test "runs are listed newest first, by page, device and block size" {
  with_server(() => {
    ann = add_member("ann")
    ids = [("sda", 512), ("sdb", 512), ("sdc", 512), ("sda", 4096)].map(((device, block_size)) => {
      record(ann, run_json(["0+512"], device, block_size))
    })

    first = ann.get("/runs?limit=3")
    expect listed_ids(first) == [ids[3], ids[2], ids[1]]
    expect listed_ids(ann.get("/runs?limit=3&after={first.text_at("next")}")) == [ids[0]]
    expect listed_ids(ann.get("/runs?device=sda")) == [ids[3], ids[0]]
    expect listed_ids(ann.get("/runs?device=sda&device=sdc&block_size=512")) == [ids[2], ids[0]]
  })
}
