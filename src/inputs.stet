// Refuses input that a route would otherwise ignore, since whoever sent it meant something by it.
import error
import json
import url
import server/http { Request }

// A parameter for a route that takes no query. Put it before the body, so that a field that was
// sent in the query is named, and not just missed.
pub data NoQuery {}

pub NoQuery is http.Input {
  source = :query
  fn read(request: Request, _name: Str) -> NoQuery {
    allow_query(request, [])
    NoQuery {}
  }
}

// Fails with 400 if the query has a parameter that isn't one of `names`.
pub fn allow_query(request: Request, names: [Str]) {
  query = request.target().cut('?').1 else return
  for param in url.parse_query(query) {
    if not names.has(param.name) { fail unknown(param.name, "isn't a known query parameter") }
  }
}

// Fails with 400 unless the body is blank or `{}`.
pub fn allow_no_fields(request: Request, body: http.Body) {
  text = body.bytes.trim().utf8_lossy()
  if text.is_empty() { return }
  if json.try_decode<Map<Text, json.RawJson>>(text) is some(fields) {
    for name, _ in fields { fail unknown(name, "isn't a known field") }
    return
  }

  if request.media_type() == "application/x-www-form-urlencoded" {
    for field in url.parse_query(text) { fail unknown(field.name, "isn't a known field") }
  }

  fail error.bad_request("Send no body, or an empty JSON object.")
}

// This has the form that the library gives a JSON body's unknown field.
fn unknown(name: Str, take reason: error.Sentence) -> error.Error {
  error.with_field(error.bad_request(reason, code: "unknown_name"), name)
}
