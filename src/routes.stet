// Adds routes, and learns from each handler's parameters which parts of a request its route reads.
// requests.stet refuses the other parts.
import error
import format
import runs
import serving
import server/db { Recorded, Tx }
import server/http { Input, Reply }
import server/marks
import server/row_ids { Searchable }
import server/verbs { Caller, Outcome, Route, Verbs }
import ./access { Bearer }

// ## Adding routes

// What an `add_routes` adds to. The library's router doesn't say what a route reads, so each is
// called both with that router and with a `Catalog`.
pub trait Routes: Any + Kept {
  type Id: Copy + Owned
  add(edit self, route: Str, take inputs: Inputs, to_router: fn(edit http.Router<Self.Id>))
    from to_router
}

pub http.Router<C: Copy + Owned> is Routes {
  fn add(edit self, _route: Str, take _inputs: Inputs, to_router: fn(edit http.Router<C>)) {
    to_router(edit self)
  }
}

// These two are the library's verbs of the same names.
pub inline fn Routes.read<W: Caller<Self.Id>, A: record of Input + Parameter, R: Reply>(
  edit self,
  route: Route<http.Reads, Self.Id, W, A, R>,
  handler: exposed fn(W, ..A) -> R fails error.Error allowing serving.Traceless and marks.InRead,
) {
  from handler

  @add(route.text(), inputs_of<A>, router => Verbs.read(edit router, route, handler))
}

pub inline fn Routes.change<W: Caller<Self.Id>, A: record of Input + Parameter, R: Searchable + Outcome of Recorded>(
  edit self,
  route: Route<http.Writes, Self.Id, W, A, R>,
  handler: pure fn(W, edit Tx, ..A) -> R fails error.Error allowing marks.InTx,
) {
  from handler

  @add(route.text(), inputs_of<A>, router => Verbs.change(edit router, route, handler))
}

// ## What a route reads

pub data Inputs { query_names: List<Text> = [], has_body: Bool = false }

// A has a field for each of the handler's parameters that's read from the request.
const inputs_of<A: record of Input + Parameter>: Inputs = {
  var inputs = Inputs {}
  for _part<F> in A {
    inputs.query_names += F.query_names
    if F.source == :body { inputs.has_body = true }
  }

  inputs
}

pub trait Parameter { const query_names: List<Text> }

every http.Query is Parameter {
  query_names = format.names_of<Self, http.InQuery>().map(name => copy name)
}

every other type is Parameter {
  query_names = []
}

// The inputs of each route, by its method and its path's pattern.
pub type Catalog { by_route: Map<Text, Inputs> = Map() }

pub Catalog is Routes {
  fn add(edit self, route: Str, take inputs: Inputs, _to_router: fn(edit http.Router<Bearer>)) {
    @by_route[route] = inputs
  }
}

// No handler is run or kept.
pub fn Catalog.new(add_routes: scope pure fn(edit Catalog)) -> Catalog {
  runs.pure_scope(() => {
    var catalog = Catalog {}
    add_routes(edit catalog)
    catalog
  })
}

// The library answers a HEAD by the GET's route.
pub fn Catalog.inputs(self, method: Str, pattern: Str) -> read Inputs {
  route = "{if method == "HEAD" { "GET" } else { method }} {pattern}"
  @by_route.get(route) else panic("each route has one method, and is added through Routes")
}
