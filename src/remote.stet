// Reaches the service over HTTP.
import json
import rate_limit
import settings
import web
import ./search
import ./service { Service }

pub type Rate = Int where 1 <= it <= 0x7fff_ffff
pub type Remote { api: web.Client }

// `address` has no query, since it would be added to a link's. `rate` is the most requests to send
// in a second.
pub fn Remote.new(address: Url, timeout: Duration, rate: Rate?) -> Remote {
  Remote {
    api: web.Client {
      site: web.site(address),
      auth: credentials(address),
      timeout,
      // A 500 only counts against a search if it outlasts the retries, so they're never rationed.
      retry: web.Retry { statuses: [408, 429, 500, 502, 503, 504], budget: false },
      max_rate: rate.map(n => rate_limit.WindowLimit { n, per: 1s }),
    },
  }
}

fn credentials(address: Url) -> web.Auth? {
  var token: web.Auth? = none, key: web.Auth? = none
  if settings.has("FILTERS_TOKEN") { token = web.bearer_from_env("FILTERS_TOKEN", address) }
  if settings.has("FILTERS_API_KEY") {
    key = web.header_from_env("x-api-key", "FILTERS_API_KEY", address)
  }

  if token is some(first) and key is some(second) { return first.combine(second) }
  token else key
}

pub Remote is Service {
  fn get(self, query: Str) -> Service.get {
    relative = "?{query}"
    var path: Url = "/"
    if not query.is_empty() {
      path = Url.of_query(relative) else panic("a query is always encoded")
    }

    // A service without paging sends its whole list at once, however long it is.
    call = web.Request {
      headers: [("accept", "application/json")],
      max_body: json.max_size,
      decompress: true,
    }

    match @api.send(path, call) {
      :response(response) => :answered(response)
      other => :silent(other.describe())
    }
  }
}

test "any name and value can be sent" (name: Text, value: Text) {
  var query = ""
  search.add_param(edit query, name, value)
  expect Url.of_query("?{query}") is not none
}
