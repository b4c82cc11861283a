// Parameters that refuse input which a route would otherwise ignore, since whoever sent it meant
// something by it. Each gives 400 before the handler runs.
//
//     _: NoQuery                            for a route that takes no query
//     wanted: Wanted, _: OnlyQuery<Wanted>  for one that does
//     _: NoFields                           for a POST that takes no body
//
// A body that's read as a record needs none, since the library refuses its unknown fields. The
// first parameter that's refused is the one that's reported, so put the query's before the body's.
// Then a field that was sent in the query is named, and not just missed.
import error
import format
import json
import url
import server/http { Request }

// Refuses any query parameter that isn't a field of T, which the library would ignore.
pub data OnlyQuery<T> {}

pub OnlyQuery<T: http.Query> is http.Input {
  source = :query
  fn read(request: Request, _name: Str) -> OnlyQuery<T> {
    allow_query(request, field_names<T>)
    OnlyQuery {}
  }
}

const field_names<T: http.Query>: List<Str> = format.names_of<T, http.InQuery>()

pub data NoQuery {}

pub NoQuery is http.Input {
  source = :query
  fn read(request: Request, _name: Str) -> NoQuery {
    allow_query(request, [])
    NoQuery {}
  }
}

fn allow_query(request: Request, names: [Str]) {
  query = request.target().cut('?').1 else return
  for param in url.parse_query(query) {
    if not names.has(param.name) { fail unknown(param.name, "isn't a known query parameter") }
  }
}

// Refuses any body that isn't blank or `{}`.
pub data NoFields {}

pub NoFields is http.Input {
  source = :body
  fn read(request: Request, _name: Str) -> NoFields {
    text = request.any_sent().body().trim().utf8_lossy()
    if text.is_empty() { return NoFields {} }
    if json.try_decode<Map<Text, json.RawJson>>(text) is some(fields) {
      for name, _ in fields { fail unknown(name, "isn't a known field") }
      return NoFields {}
    }

    if request.media_type() == "application/x-www-form-urlencoded" {
      for field in url.parse_query(text) { fail unknown(field.name, "isn't a known field") }
    }

    fail error.bad_request("Send no body, or an empty JSON object.")
  }
}

// This has the form that the library gives a JSON body's unknown field.
fn unknown(name: Str, take reason: error.Sentence) -> error.Error {
  error.with_field(error.bad_request(reason, code: "unknown_name"), name)
}
