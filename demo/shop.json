{
  "records": "products",
  "id": "id",
  "total": {"body": "meta.total"},
  "paging": {"size": "limit", "max_size": 25, "by": {"style": "offset", "param": "offset"}},
  "fields": {
    "id": {"type": "number"},
    "name": {
      "type": "text",
      "filters": {"q": "contains"},
      "ascending": "sort=name",
      "descending": "sort=-name"
    },
    "status": {
      "type": "code",
      "filters": {
        "status": "equals",
        "not_status": "not_equals",
        "statuses": {"operator": "any_of", "separator": ","}
      }
    },
    "tags[]": {"type": "code", "filters": {"tags": "any_of", "all_tags": "all_of"}},
    "price": {
      "type": "number",
      "filters": {"min_price": "at_least", "price_below": "below"},
      "ascending": "sort=price",
      "descending": "sort=-price"
    },
    "added": {"type": "time", "filters": {"since": "at_least", "until": "at_most"}}
  }
}
