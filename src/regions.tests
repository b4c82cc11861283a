import server/scenarios { kill, start }
import ./scenes { add_server, engineer_in_east, hire, set_region, with_server }

with scenarios

test "a region is created once, and survives a crash" {
  with_server(() => {
    ann = hire("ann", "engineer")
    expect set_region(ann, "east", 2).status() == 201
    kill()
    start([])
    expect set_region(ann, "east", 3).status() == 200
    expect set_region(ann, "east", -1).status() == 400
    expect set_region(ann, "East", 1).status() == 404
    expect ann.get("/regions").json_at("items") == `[{"name":"east","required_capacity":3}]`
  })
}

test "a region can be removed only once it's empty" {
  with_server(() => {
    ann = engineer_in_east(0)
    _ = add_server(ann, "web")
    expect ann.delete("/regions/east").status() == 409
    _ = ann.delete("/servers/web")
    expect ann.delete("/regions/east").status() == 204
    expect ann.delete("/regions/east").status() == 404
  })
}
