// Refuses a query name that its route doesn't take. The library would skip it, and carry out a
// request that wasn't the one meant.
import error
import url
import server/http

// Each name has to be a field of the route's `http.Query`. A route that isn't listed takes none.
table takes(method: Str, route: Str, name: Str) -> Bool {
  "GET"    | "/files"    | "from" or "limit" or "removed" => true
  "GET"    | "/file"     | "path" or "sha256"             => true
  "PUT"    | "/file"     | "path"                         => true
  "DELETE" | "/file"     | "path" or "purge"              => true
  "GET"    | "/versions" | "path"                         => true
  "DELETE" | "/versions" | "path"                         => true
  "POST"   | "/restore"  | "path" or "sha256"             => true
  "POST"   | "/move"     | "path" or "to"                 => true
  "GET"    | "/local"    | "path"                         => true
  "PUT"    | "/local"    | "path"                         => true
  "DELETE" | "/local"    | "path" or "purge"              => true
  _        | _           | _                              => false
}

// Every request but a health check passes through this on the way to its route.
pub data KnownNamesOnly {}

pub KnownNamesOnly is http.Order<Text> {
  fn answer(self, edit arrived: http.Arrived<Text>, steps: http.OrderSteps<Text>) -> http.Response {
    route = arrived.require_route()
    method: Str = if route.method == "HEAD" { "GET" } else { route.method }
    for param in url.parse_query(arrived.request().target().cut('?').1 else "") {
      if not takes(method, arrived.pattern(route), param.name) {
        arrived.require_caller()  // 401 and 403 come first.
        fail error.with_field(error.bad_request("this route takes no such name"), param.name)
      }
    }

    arrived.run(steps, route)
  }
}
