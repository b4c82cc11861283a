// The routes for regions, and the capacity that each has to keep in service.
import error
import json { Json }
import server/http { Request, Response, SignedIn }
import server/verbs { Verbs }
import ./access
import ./fleet { Name, Region, RequiredCapacity }
import ./inputs { NoQuery, OnlyQuery }
import ./paging { Listing, Wanted }
import ./state { database }

pub fn add_routes(edit router: http.Router<Text>) {
  router.read("GET /regions", list)
  router.write("PUT /regions/:region", set)
  router.write("DELETE /regions/:region", remove)
}

data RegionSettings is Json { required_capacity: RequiredCapacity }
data RegionReply is Json { name: Text, required_capacity: Int }

fn list(
  caller: SignedIn<Text>,
  request: Request,
  wanted: Wanted,
  _: OnlyQuery<Wanted>,
) -> Listing<RegionReply> {
  database.read(request, state => {
    access.require_any_role(state, caller.id)
    page = state.regions.all().page(wanted.from, wanted.limit, (name, region) => {
      RegionReply { name, required_capacity: region.required_capacity }
    })

    Listing { items: page.items, next: page.next }
  })
}

fn set(
  caller: SignedIn<Text>,
  request: Request,
  _: NoQuery,
  region: Name,
  given: RegionSettings,
) -> Response {
  database.write(request, caller, (state, tx) => {
    access.require_role(state, tx.user_id, :engineer)
    status: u16 = if state.regions.has(region) { 200 } else { 201 }
    state.regions.put(region, Region { required_capacity: given.required_capacity })
    http.json_of(status, RegionReply { name: region, required_capacity: given.required_capacity })
  })
}

fn remove(caller: SignedIn<Text>, request: Request, _: NoQuery, region: Name) -> Response {
  database.write(request, caller, (state, tx) => {
    access.require_role(state, tx.user_id, :engineer)
    _ = error.found(state.regions.get(region))
    if state.server_count(region) > 0 {
      fail error.conflict("Retire its servers first.", code: "region_not_empty")
    }

    state.regions.remove(region)
    http.empty(204)
  })
}
