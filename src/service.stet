// The listing service that's being tested.
import web

pub port Service {
  get(query: Str) within forever -> answered(web.Response) | silent(Text)
}

// The run can't go on, for a reason that's no fault of the service's lists.
pub data Stopped { reason: Text }

// These say nothing about the search that was asked for.
table obstacle(status: u16) -> Str? {
  300..=399               => "a redirect, so give the address that it leads to"
  401                     => "so it needs a valid FILTERS_TOKEN or FILTERS_API_KEY"
  408 or 429 or 502..=504 => "so it's too busy to test"
  else                    => none
}

pub fn get(query: Str) -> web.Response {
  response = match Service.get(query) {
    :answered(answer) => answer
    :silent(why) => fail Stopped { reason: "the service didn't answer: {why}" }
    else => fail Stopped { reason: "the request was interrupted" }
  }

  if obstacle(response.status) is some(advice) {
    fail Stopped { reason: "the service answered {response.status}, {advice}" }
  }

  response
}
