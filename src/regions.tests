import server/scenarios { Reply, kill, start }
import ./scenes { add_server, engineer_in_east, expect_refused, hire, set_region, with_server }

with scenarios

test "a region is created once, and survives a crash" {
  with_server(() => {
    ann = hire("ann", "engineer")
    expect set_region(ann, "east", 2).status() == 201
    kill()
    start([])
    expect set_region(ann, "east", 3).status() == 200
    expect set_region(ann, "east", -1).status() == 400
    expect set_region(ann, "East", 1).status() == 404
    expect ann.get("/regions").json_at("items") == `[{"name":"east","required_capacity":3}]`
  })
}

test "a region can be removed only once it's empty" {
  with_server(() => {
    ann = engineer_in_east(0)
    _ = add_server(ann, "web")
    expect ann.delete("/regions/east").status() == 409
    _ = ann.delete("/servers/web")
    expect ann.delete("/regions/east").status() == 204
    expect ann.delete("/regions/east").status() == 404
  })
}

fn names_in(page: Reply) -> Text {
  List.filled_by(page.int_at("items.size"), i => page.text_at("items.{i}.name")).join(" ")
}

test "regions are listed by name, in pages of 1 to 1,000" {
  with_server(() => {
    ann = hire("ann", "engineer")
    for name in ["c", "a", "b"] { _ = set_region(ann, name, 0) }
    first = ann.get("/regions?limit=2")
    expect names_in(first) == "a b"
    last = ann.get("/regions?limit=2&from={first.text_at("next")}")
    expect names_in(last) == "c" and last.json_at("next") == "null"
    expect names_in(ann.get("/regions?limit=1000")) == "a b c"
    for query in ["limit=0", "limit=1001", "x=1&limit=0"] {
      expect_refused(ann.get("/regions?{query}"), "limit")
    }
  })
}
