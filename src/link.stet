// Some services give the next page's URL in place of a cursor. Only its query is taken, so that an
// answer can never send this program somewhere else.
import url

const url_chars = ascii_set_where(c => c is '!'..='~' and c is not '"' | '<' | '>' | '\\')

// Encodes only what a URL can't hold as it is, such as a space.
pub fn sendable(query: Str) -> Text { query.percent_encode(url_chars) }

// The next page's URL, whole or relative, as the service wrote it.
pub data Link { written: Text }

// Returns none for a bare cursor, which may have a slash or a question mark of its own. `param` is
// the cursor's parameter, and `path` is the list's.
pub fn Link.parse(written: Str, param: Str, path: Str) -> Link? {
  (target, given) = split(written)
  is_link = ["http://", "https://"].any(scheme => target.lower_ascii().starts_with(scheme))
    or (path.size > 1 and "{target}/".starts_with("{path.trim_suffix("/")}/"))
    or (given is some(query) and is_relative(target, query, param, path))
  if is_link { Link { written } } else { none }
}

// What's sent to ask for the link's page.
pub fn Link.query(self) -> Text { sendable(split(@written).1 else "") }

// Returns all that comes before the query, and then the query. A fragment is dropped.
fn split(written: Str) -> (Str, Str?) { written.cut('#').0.cut('?') }

fn is_relative(target: Str, query: Str, param: Str, path: Str) -> Bool {
  ["/", "./", "../"].any(start => target.starts_with(start))
    or url.find_param(query, param) is not none
    or (query.has('=') and leads_to(target, path))
}

fn leads_to(target: Str, path: Str) -> Bool {
  resolved = url.resolve_as_written("http://list{path}", target) else return false
  Url.raw_parts(resolved)?.path == path
}

// Whether only the link's path can tell its page from the first, as in /items/page/2?limit=10.
pub fn Link.is_paged_by_path(self, path: Str, first_query: Str, size_param: Str) -> Bool {
  first = url.parse_query(first_query)
  url.parse_query(@query()).all(pair => pair.name == size_param or first.has(pair))
    and not leads_to(split(@written).0, path)
}
