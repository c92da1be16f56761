# Reviews

## 2027-01-09, at f2a29bd

Two bugs. In both, a service that's wrong when two parameters are combined passes with exit 0.

### What was tried
The built program was run against small HTTP services. Apart from what's below, these were right:
- About 1,300 generated services, correct or with one or three bugs, in every style of paging. None
  that was correct was accused, and each report was the same with and without `--fresh`.
- About 1,400 runs beside a writer whose changes show in the records. None gave a false fault.
- Reuse's memory, with 300,000 records, wide records, long arrays and long texts. It added 51 MB at
  most.
- Lists of 0 to 3 records, odd URLs, numbers, times and totals, control characters and deep JSON.
  Nothing panicked.

Each example below has offset paging with a `max_size` of 25, an exact total, data that never
changes, and the default options.

### Bug 1: a range that finds nothing between two different values passes
**Input.** 50 records, with `id` and `price` both 1 to 50, and this field:

    "price": {"type": "number", "filters": {"min_price": "at_least", "max_price": "at_most"}}

Each filter works alone. Given both, the service swaps them, as `price BETWEEN :max AND :min` would.
So `min_price=15&max_price=35` lists nothing, though either alone lists records 15 to 35.

**Right answer.** Exit 1, with `Needs: max_price + min_price`. Every real price range is broken, and
SPEC.md's subject is lists that "look right until someone combines two filters".

**What it did.** Exit 0, and `The answers agree in 121 comparisons, on 50 records.` That run had sent
`max_price=35&min_price=15`, and got the empty list. It also passes with `--fresh`, with
`--random 5000`, and with 25 of the seeds 1 to 100. The demo's correct shop, with `since` and `until`
swapped in that way, passes with 3 of the seeds 1 to 20.

On a `text` field it passed with all 20 seeds. There the 60 names were chair, desk, lamp, rug and
shelf, with `from` as `at_least`, and `to` as `at_most` or `below`. With `below`, so did a service
that lists nothing whenever it gets both ends.

### Bug 2: a `search` that's ignored beside another filter or a sort passes
**Input.** 60 records. Record i is named "Handmade " and then item i % 5 of lamp, desk, rug, chair and
shelf. Its status is item i % 3 of new, used and sold, and its price is 7i % 20. The fields are:

    "name": {"type": "text", "filters": {"q": "search"}},
    "price": {"type": "number", "ascending": "sort=price"},
    "status": {"type": "code", "filters": {"status": "equals"}}

`q` finds the names that contain it, but the service ignores it whenever `status` is sent. A second
service ignores it whenever `sort` is.

**Right answer.** Exit 1, with `Needs: q + status`, or `Needs: q + sort by price`. However a search
matches, adding a filter can't add records, and a sort can't change which are listed.

**What it did.** Exit 0 for both, and `The answers agree in 118 comparisons, on 60 records.` In those
runs `q=chair` listed 12 records, `status=sold&q=chair` listed 20, and `q=chair&sort=price` all 60.
Both pass with each of the seeds 1 to 20, with `--fresh` and with `--random 5000`. So do the names
"Product 1" to "Product 60", with each of those seeds. With `contains` for `search`, both are found.

The names needn't share a word. With the demo's `q` described as `search`, a shop that ignores it
under both sorts by name passes with 5 of the seeds 1 to 20.

### Gaps for the owner to decide
Each was seen. README.md or NOTES.md allows it, or leaves it open.
- **False faults from hidden writes are usual, where README.md says "rare".** A correct list of 60 was
  ordered by an `updated_at` that its records don't show, and a record was touched at every 5th
  request. It was accused in 19 of 20 runs. The limit is accepted, but is the word right?
- **A collation that ignores more than the program expects is accused,** of two faults each time. That
  was so where ねこ equals ネコ, ｶﾞ equals ガ, Йод equals иод, or Acme® equals Acme. README.md says that
  a text is left to the service's collation.
- **A service that counts null as false is accused** when `archived=false` lists a null. NOTES.md
  allows that habit for ranges, and is silent on `equals`.
- **A range on a text that takes the wrong side passes,** and so does a sort by a text that skips its
  first letter.
- **A list that's shuffled for every page gets no verdict,** though it loses records for every user.
- **One bug can be printed as three faults.** A filter that's dropped after the first page gave a
  repeat, a record that's ruled out and a wrong total.
- **A total of `60.0` stops the run,** and so does a name that's twice in one object, which is
  reported as "it isn't JSON".

## 2027-01-09, a second look, at 8c76dd6

Four more bugs. The first three let a broken service pass with exit 0, and the third also accuses a
correct one. The two bugs above are still open, since the code hasn't changed.

### What was tried
This review looked at paging beside filters, unique fields, next-page URLs, the cost of a faulty
service, and the network. Apart from what's below, these were right:
- 165 planted bugs in a service with 11 filters, none on a unique field: each filter ignored beside
  each other one or a sort, and a filter or a sort dropped on later pages. With three seeds each,
  493 of the 495 runs found a fault.
- Times in eight ISO 8601 spellings, with mixed offsets, from the year 1600 to 9999.
- Each kind of promise about ties, broken.
- `--rate` as the server sees it, even with retries or a short `--timeout`, and `Retry-After`.
- A slow answer, one cut short, a dropped connection, and a 401, 403 or 503 from mid-run on.
- The token and the key, a byte order mark, half a surrogate pair, texts of 800 words, and a
  description that's cut short or behind a link.

Unless an example says otherwise, it has 60 records, offset paging with a `max_size` of 25, an exact
total, data that never changes, and the default options. Record i, from 1, has:
- `id` i, `sku` "S" and then i, and `price` 7i % 20
- `status` item i % 3 of new, used and sold, counting from 0
- `name` item i % 5 of lamp, desk, rug, chair and shelf

### Bug 1: a filter that's ignored beside a filter on a unique field passes
**Input.** The service looks a record up by `sku` when that's sent, and then ignores `status`.

    "sku": {"type": "code", "filters": {"sku": "equals"}},
    "status": {"type": "code", "filters": {"status": "equals"}}

So `sku=S1&status=sold` lists record 1, whose status is used.

**Right answer.** Exit 1, with `Needs: sku + status`. One filter replaces another, as in the demo's
second bug, and any sku with either of the other two statuses shows it.

**What it did.** Exit 0, and `The answers agree in 114 comparisons, on 60 records.` README.md warns
that sampled values can miss a bug, but this one passes with each of the seeds 1 to 100, and with
`--fresh --random 5000`. With those seeds, so does a `sku` that replaces `min_price` too.

The field needn't be unique. With six cities, two in each of three countries, a `city` that replaces
`country` passes with each of the seeds 1 to 20.

### Bug 2: broken paging under a `search` passes
**Input.** `q` finds the names that contain it, but the service ignores `offset` whenever `q` is sent.

    "name": {"type": "text", "filters": {"q": "search"}}

So `q=chair&limit=10&offset=10` repeats the first ten chairs, and the last two never come. A second
service shuffles a search's records for every page.

**Right answer.** Exit 1, with a fault of paging and `Needs: q`. SPEC.md says that paging must return
each record exactly once, and so does rule 4. With `contains` for `search`, both are found.

**What it did.** Exit 0 for both, and `The answers agree in 108 comparisons, on 60 records.` Neither
run asked for a second page of any search. Both pass with each of the seeds 1 to 20, and so they do
with 400 records and a `max_size` of 100. The first passes with `--fresh --random 5000` too. With
`status`, `min_price` and both sorts by price described as well, they pass with 19 and 20 of those
seeds. Unlike the last review's bug in `search`, this takes no other filter or sort.

### Bug 3: where `next` is a URL, correct links are accused and broken ones pass
**Input.** README.md says that `next` may hold the next page's URL. Each service here gives one, and
has `status` as `equals` and a sort by price. The first and the last also have `min_price`.

    "by": {"style": "cursor", "param": "after", "next": {"body": "next"}}

1. The cursor holds the search, so the link is `/items?limit=7&after=CURSOR`. A filter or a sort
   beside `after` is refused with a 400. Following the links gives every list exactly.
2. Under the sort, the link has both `after=ID` and `after_price=PRICE`, and one without the other is
   refused with a 400. Following the links gives every list exactly.
3. The cursor is just a position, and the link, `/items?limit=7&after=7`, forgets the filters and the
   sort. So whoever follows it from `status=sold` gets records of every status.

**Right answer.** Exit 0 for the first two, by rule 1, or else no verdict. README.md doesn't list them
among what can't be described. Exit 1 for the third, since its pages repeat records and list ones that
the filter rules out.

**What it did.** The opposite. The first got three faults and the second one, each "a supported search
fails", for a URL that the service never gave, such as `/items?sort=price&limit=3&after=60`. The third
got `The answers agree in 125 comparisons, on 60 records.`, and passes with each of the seeds 1 to 20.

### Bug 4: an ignored filter on a unique field takes 61,089 requests, or gets no verdict
**Input.** 1,000 records, a `max_size` of 100, and only the `sku` field of bug 1. The service ignores
`sku`, as it would if the description misspelled the parameter. Then the same with 12,000 records.

**Right answer.** Exit 1, with `Needs: sku`, in some hundreds of requests for the shorter list. The
first answer to a `sku` already lists a record that it rules out. The correct service takes 318
requests, and one that ignores `status` takes 487.

**What it did.** It found the fault after 61,089 requests, of which 59,059 had `limit=1`. At the
ticket's 10 a second, that's 102 minutes where the correct service takes 32 seconds. With 5,000
records it sent 304,671.

With 12,000 records it reported no fault, with each of the seeds 1 to 5. It sent 10,966 requests, and
exited with 3 and `Stopped early: a list hasn't ended after 10000 pages, which is --max-pages.` That
list has 120 pages of 100, and the correct service passes in 1,422 requests.

### Gaps for the owner to decide
Each was seen.
- **A service with a smallest page size is accused.** One that takes 5 to 100 was sent `limit=3`. Its
  400 was a fault, and so was rounding up to 5. The description can't give a smallest size, and
  README.md doesn't say so.
- **A search that always answers 500 makes a run slow.** With the demo's 60 products and a 500 for
  every sort, the run took 145 seconds. With a 400 it took under one, for the same two faults.
