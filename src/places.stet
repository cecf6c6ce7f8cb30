// The routes for neighborhoods.
import error
import json { Json }
import server/http { Created, Reply, Request, Response, Staff }
import server/verbs { Verbs }
import ./names { Name }
import ./state { database, max_neighborhoods, Neighborhood }

pub fn add_routes(edit router: http.Router<Text>) {
  router.write("POST /neighborhoods", add_neighborhood)
}

data NewNeighborhood is Json { name: Name }
data NeighborhoodView is Json { id: Text, name: Text }

fn add_neighborhood(caller: Staff<Text>, request: Request, new: NewNeighborhood) -> Response {
  database.write(request, caller, (state, tx) => {
    if state.neighborhoods.size() >= max_neighborhoods {
      fail error.conflict("There are too many neighborhoods.", code: "too_many")
    }

    (id, neighborhood) = (tx.new_id(), Neighborhood { name: new.name })
    if state.neighborhoods.has_conflict(id, neighborhood) {
      fail error.conflict("Another neighborhood has that name.", code: "taken")
    }

    state.neighborhoods.insert(id, neighborhood)
    Created(NeighborhoodView { id, name: new.name }).respond()
  })
}
