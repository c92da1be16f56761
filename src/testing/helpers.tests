// Short ways for tests to write records, searches, listings and answers.
import web
import /src/contradiction { Contradiction }
import /src/description { Operator, PageSize }
import /src/listing { Listing }
import /src/page { Page }
import /src/search { Filter, Record, Search, Sort }
import /src/service { Service }
import /src/value { Value }

pub fn number(n: Int) -> Value { Value.parse(:number, "{n}") else panic("an Int is a number") }
pub fn text(s: Str) -> Value { Value.parse(:text, s) else panic("any string is a text") }

pub fn priced(id: Int, price: Int) -> Record {
  Record { id: "{id}", values: Map.of_pairs([("id", number(id)), ("price", number(price))]) }
}

pub fn named(id: Int, name: Str) -> Record {
  Record { id: "{id}", values: Map.of_pairs([("id", number(id)), ("name", text(name))]) }
}

pub fn blank(id: Int) -> Record { Record { id: "{id}" } }

pub fn tagged(id: Int, tags: [Str]) -> Record {
  elements: List<search.Element> = tags.map(tag => Map.of_pairs([("tags[]", text(tag))]))
  Record { id: "{id}", arrays: Map.of_pairs([("tags", elements)]) }
}

pub fn price(operator: Operator, bound: Int) -> Filter {
  Filter { param: "price_{operator.name}", field: "price", operator, values: [number(bound)] }
}

pub fn name(operator: Operator, wanted: Str) -> Filter {
  Filter { param: "name_{operator.name}", field: "name", operator, values: [text(wanted)] }
}

pub fn ticked(field: Str, operator: Operator, wanted: [Str]) -> Filter {
  Filter { param: operator.name, field, operator, values: wanted.map(text) }
}

pub fn up(field: Str) -> Sort { Sort { field, is_descending: false, query: "sort={field}" } }
pub fn down(field: Str) -> Sort { Sort { field, is_descending: true, query: "sort=-{field}" } }

// Its pages' queries are the search's own, and then #0, #1 and so on.
pub fn listed(records: [Record], search: Search = Search {}, page_size: PageSize = 100) -> Listing {
  pages = List.filled_by(max(records.size.ceil_div(page_size), 1), index => Page {
    query: "{search.query()}#{index}",
    records: copy records[index * page_size..].first_items(page_size),
  })

  Listing { search, page_size, pages }
}

pub fn told(found: Contradiction?) -> Text {
  evidence = (found else return "agrees").evidence
  evidence.map(exhibit => "{exhibit.queries.join(" ")} {exhibit.remark}").join("; ")
}

// Sets the service's next answer.
pub fn will_answer(status: u16, body: Str = "") {
  Service.get.answer_next(:answered(web.Response { status, body: copy body.bytes }))
}
