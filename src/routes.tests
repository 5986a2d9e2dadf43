// A request for each route, for the tests of rules that every route has to follow.
import json
import server/scenarios { TestClient, served_routes }
import ./clients { Registered, hash, owner, with_server }
import ./samples { linux }

with scenarios

pub data Example { method: Text, route: Text, query: List<Text> = [], body: Text = "" }

pub fn Example.is_owners(self) -> Bool { @route is not "/manifest" | "/local" }

pub fn Example.caller(self, machine: Registered) -> TestClient {
  if @is_owners() { owner() } else { machine.client }
}

pub fn Example.target(self, machine_id: Str) -> Text {
  "{@route.replace(":id", machine_id)}?{@query.join("&")}"
}

// Each has every query name that README.md gives its route. They work in this order, once "v1" is
// stored as "Acme/a".
pub fn examples() -> List<Example> {
  machine = json.object().put("label", "New").put("limits", linux()).put("folders", ["/"]).finish()
  (a, b, v1) = ("path=Acme/a", "path=Acme/b", "sha256={hash("v1")}")
  [
    Example { method: "GET", route: "/files", query: ["from=", "limit=5", "removed=false"] },
    Example { method: "PUT", route: "/file", query: [a], body: "v2" },
    Example { method: "GET", route: "/file", query: [a, v1] },
    Example { method: "GET", route: "/versions", query: [a] },
    Example { method: "POST", route: "/restore", query: [a, v1] },
    Example { method: "DELETE", route: "/versions", query: [a] },
    Example { method: "POST", route: "/move", query: [a, "to=Acme/b"] },
    Example { method: "POST", route: "/manifest" },
    Example { method: "GET", route: "/local", query: [b] },
    Example { method: "PUT", route: "/local", query: [b], body: "v3" },
    Example { method: "DELETE", route: "/local", query: [b, "purge=false"] },
    Example { method: "DELETE", route: "/file", query: [b, "purge=true"] },
    Example { method: "GET", route: "/machines" },
    Example { method: "POST", route: "/machines", body: machine },
    Example { method: "PUT", route: "/machines/:id/folders", body: `{"folders":[]}` },
    Example { method: "POST", route: "/machines/:id/token" },
    Example { method: "DELETE", route: "/machines/:id" },
  ]
}

test "every route has an example" {
  with_server(() => {
    served = served_routes().filter(route => route.1 != "/healthz")
    expect served.sorted() == examples().map(it => (copy it.method, copy it.route)).sorted()
  })
}
