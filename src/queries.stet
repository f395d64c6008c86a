// What the query of a write may hold. The library would ignore a parameter that a route doesn't
// read, and so carry out a request that was meant as a preview.
import url
import server/http
import ./refusals

// A parameter that's exactly true or false. A Bool would also take words such as "0" and "off".
pub data Flag { is_on: Bool = false }

pub Flag is Shown, FromText {
  misfit = "has to be true or false"

  fn text(self) -> Text { "{@is_on}" }

  fn read(text: Str) -> Flag? {
    if text is "true" | "false" { Flag { is_on: text == "true" } } else { none }
  }
}

// The queries of `PATCH /hires/:id` and `PUT /tasks/:id`. Their fields have to be just the ones
// that `parameter_of` lists: one that it leaves out is refused, and one that only it has is
// ignored.
pub data Transferring is http.Query { preview: Flag = Flag {} }
pub data Saving is http.Query { restore: Flag = Flag {} }

// The parameter that a write takes, if any. Change it together with the records above.
table parameter_of(method: Str, route: Str) -> Str? {
  "PATCH" | "/hires/:id" => "preview"
  "PUT"   | "/tasks/:id" => "restore"
  _       | _            => none
}

fn check(method: Str, route: Str, query: Str) {
  // The only write that gets through with a `preview` is a transfer.
  claim if succeeds and url.parse_query(query).any(parameter => parameter.name == "preview") {
    method is "GET" | "HEAD" or (method == "PATCH" and route == "/hires/:id")
  }

  if method is "GET" | "HEAD" { return }

  for parameter in url.parse_query(query) {
    if parameter_of(method, route) != parameter.name {
      fail refusals.bad_field(
        parameter.name,
        "isn't a query parameter of this route",
        code: "unknown_name",
      )
    }
  }
}

// The library's usual order of refusals, with that check once the route is known. It doesn't depend
// on the caller or the data, so it gives nothing away.
pub data Checked {}

pub Checked is http.Order<Text> {
  fn answer(self, edit arrived: http.Arrived<Text>, steps: http.OrderSteps<Text>) -> http.Response {
    claim before http.Arrived.run(_, _, found) { check(method: found.method) returned _ }

    arrived.require_path()
    route = arrived.require_route()
    (_, query) = arrived.request().target().cut('?')
    check(route.method, arrived.pattern(route), query else "")
    arrived.run(steps, route)
  }
}
