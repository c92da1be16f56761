fn followed(next: Str) -> Text {
  Link.parse(next, "after", "/v1/items")?.query() else "a cursor"
}

test followed {
  "https://other.example/?n=5&after=abc%3d" => "n=5&after=abc%3d"
  "HTTP://other.example/all?token=a+b#top"  => "token=a+b"
  "//other.example/all?token=1"             => "token=1"
  "/all?f[a]=1,2|3&&flag"                   => "f[a]=1,2|3&&flag"
  "../all?token=1"                          => "token=1"
  "items?token=1"                           => "token=1"
  "all?after=1"                             => "after=1"
  "?token=1"                                => "token=1"
  "?q=crème pot\r\n"                        => "q=cr%C3%A8me%20pot%0D%0A"
  "/v1/items/page/2"                        => ""
  "/wAB+w=="                                => "a cursor"
  "Why?|17"                                 => "a cursor"
  "?|17"                                    => "a cursor"
  "a?b=c"                                   => "a cursor"
  "#1?after=2"                              => "a cursor"
}

test "any link's query can be sent" (query: Text) {
  link = Link.parse("/items?{query}", "after", "/items") else panic("it's a link")
  expect link.query().is_empty() or Url.of_query("?{link.query()}") is not none
}

fn pages_by_path(next: Str) -> Bool {
  link = Link.parse(next, "after", "/items") else panic("it's a link")
  link.is_paged_by_path("/items", "status=new&limit=25", "limit")
}

test pages_by_path {
  "https://shop.example/scroll/abc"    => true
  "/items/page/2?status=new&limit=7"   => true
  "/v2/items?token=abc"                => false
  "https://shop.example/items?limit=7" => false
  "?status=new"                        => false
}
