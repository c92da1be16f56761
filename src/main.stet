// filters-agree URL DESCRIPTION
//
// Tests the listing service at URL by comparing its answers to related searches.
import cli
import client
import io
import settings
import system
import web { Http }
import ./description
import ./hunt
import ./link
import ./reader { Reader }
import ./remote { Remote }
import ./report { Report }
import ./service { Service }
import ./tally { Verdict }

// The client's data is only read.
claim before web.Client.send(_, _, call) { call.method == "GET" and call.body is :empty }
claim never uses Http.send except [web.Client.send]

// A call only adds a query to the client's address, and follows no redirect.
claim before web.Client.send(_, path, call) {
  (path == "/" or path.starts_with("?")) and call.max_redirects == 0
}

// Tests a listing service by comparing its answers to related searches. URL is the list's address,
// and DESCRIPTION is a JSON file of its fields and searches. FILTERS_TOKEN may hold a bearer token,
// and FILTERS_API_KEY an x-api-key. Exits with 0 if the answers agree, 1 if there are faults, 2 if
// it can't start, and 3 if it can't tell.
data Options {
  url: cli.Setting,
  description: cli.File,
  all: Bool,                      // show requests for each combination that has a fault
  fresh: Bool,                    // send every request, and reuse no answer
  random: Size = 100,             // add N random comparisons to the systematic ones
  seed: Int = 1,                  // sample other values
  rate: remote.Rate?,             // send at most N requests a second
  timeout: Timeout = 30s,         // wait this long for each answer
  max_pages: PageCount = 10_000,  // stop if a list has more than N pages
}

type Timeout = Duration where it > 0s, "must be more than 0s"
type PageCount = Int where it >= 1

Options is cli.Cli { url as "URL", description as "DESCRIPTION" }

table exit_code(verdict: Verdict) -> u8 {
  :agrees       => 0
  :faulty       => 1
  :inconclusive => 3
}

fn refuse(message: Str) -> u8 {
  io.report(2, "filters-agree: {system.unquoted_line(message)}")
}

fn main() -> u8 {
  // Apart from a request such as --help, it only exits with 0 if the answers agree.
  claim if result == 0 {
    (cli.report returned 0 and not hunt.run called)
      or any hunt.run(_, _, _, _) returned found { found.verdict() is :agrees }
  }

  claim if result == 1 {
    any hunt.run(_, _, _, _) returned found { found.verdict() is :faulty }
  }

  // The hunt is of the whole description that was given.
  claim before hunt.run(reader, _, _, _) {
    last description.parse returned described and identical(reader.description, described)
  }

  options = cli.read<Options>("filters-agree") catch e { return cli.report(e) }
  given = options.url.setting()
  whole = settings.parse_url(given) else return refuse("URL has to be an http or https address")
  address = settings.parse_url(given.split_settings("?")[0]) else panic("a URL needs no query")
  parts = Url.raw_parts(whole) else panic("a URL has parts")
  fixed_query = link.sendable(parts.query else "")
  source = io.read(options.description.path()) catch e { return refuse("{e}") }
  described = description.parse(source, fixed_query) catch e {
    return refuse("in the description, {e.reason}")
  }

  remote = Remote.new(address, options.timeout, options.rate) catch e {
    // The library goes on to advise a programmer.
    message = e.operator_message()
    (reason, _) = message.cut_text(". For http inside")
    return refuse(reason)
  }

  reader = Reader {
    description: described,
    max_pages: options.max_pages,
    path: parts.path,
    fixed_query,
  }

  found = with Http = client.new_pool(quiet: true) {
    with Service = remote {
      hunt.run(reader, options.seed, options.random, options.fresh)
    }
  }

  text = Report { address: Str(address), shows_all: options.all }.write(found)
  io.write_stdout(text) catch e {
    return io.report(3, "filters-agree: the report was lost: {e}")
  }

  exit_code(found.verdict())
}
