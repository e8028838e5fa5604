// Merges folders that come in swarms, such as /tmp/job-1, /tmp/job-2 and so on, into /tmp/*. A leak
// into a new folder each round would otherwise look like many rows that each hold steady at one.
import ./groups { Group, Kind, Row }

// How many new subfolders of one folder make a swarm.
const swarm_size = 8

// A group's folder, split into names. The first `known_depth` of them lead to a known folder.
type Route { group: Group, names: List<Text>, known_depth: Size }

// Returns the row that each of `seen` is counted in. The `known` folders, which the server used
// before any work, keep their names, and so do those above them.
pub fn merge(seen: Set<Group>, known: [Text]) -> Map<Group, Row> {
  // Every group is counted somewhere, as its own kind.
  claim every group in seen { result.get(group) is some(row) and row.kind == group.kind }

  claim every group, _ in result { seen.has(group) }

  var routes = routes_of(seen, known)
  deepest = routes.map(route => route.names.size).max() else 0
  for depth in 1..deepest { merge_level(edit routes, depth) }

  Map.of(
    routes,
    route => (route.group, Row { kind: route.group.kind, folder: route.names.join("/") }),
  )
}

fn routes_of(seen: Set<Group>, known: [Text]) -> List<Route> {
  claim every group in seen {
    any route in result { route.group == group }
  }

  claim every route in result { seen.has(route.group) }

  var known_routes = Set<List<Text>>()
  for folder in known {
    names = names_in(folder)
    for depth in 1..=names.size { known_routes.add(copy names[..depth]) }
  }

  seen.map(group => {
    names = names_in(group.folder)
    var known_depth = 0
    while known_depth < names.size and known_routes.has(names[..known_depth + 1]) {
      known_depth += 1
    }

    Route { group, names, known_depth }
  })
}

fn names_in(folder: Str) -> List<Text> {
  if folder == "/" { ["/"] } else { folder.split('/').map(name => copy name) }
}

fn merge_level(edit routes: [Route], depth: Size) {
  claim every i in 0..routes.size { routes[i].group == (old routes)[i].group }

  var siblings = Map<(Kind, List<Text>), Set<Text>>()
  for route in routes {
    if route.new_name_parent(depth) is some(parent) {
      siblings.get_or_insert(parent, Set()).add(route.names[depth])
    }
  }

  for edit route in routes {
    if route.new_name_parent(depth) is some(parent) and siblings[parent].size >= swarm_size {
      route.names[depth] = "*"
    }
  }
}

// Returns the kind and the parent folder, if the route has a name at this depth that isn't known.
fn Route.new_name_parent(self, depth: Size) -> (Kind, List<Text>)? {
  if @known_depth <= depth < @names.size { (@group.kind, copy @names[..depth]) } else { none }
}
