// The routes for regions, and the capacity that each has to keep in service.
import json { Json }
import server/http { Request, Response, SignedIn }
import server/verbs { Verbs }
import ./fleet { Name, Region, RequiredCapacity }
import ./state { database }

pub fn add_routes(edit router: http.Router<Text>) { router.write("PUT /regions/:region", set) }

data RegionSettings is Json { required_capacity: RequiredCapacity }
data RegionReply is Json { name: Text, required_capacity: Int }

fn set(caller: SignedIn<Text>, request: Request, region: Name, given: RegionSettings) -> Response {
  database.write(request, caller, (state, _) => {
    status: u16 = if state.regions.has(region) { 200 } else { 201 }
    state.regions.put(region, Region { required_capacity: given.required_capacity })
    http.json_of(status, RegionReply { name: region, required_capacity: given.required_capacity })
  })
}
