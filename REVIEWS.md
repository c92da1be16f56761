# Reviews

## 2027-01-09, at f2a29bd

Two bugs. In both, a service that's wrong when two parameters are combined passes with exit 0.

### What was tried
The built program was run against small HTTP services. Apart from what's below, these were right:
- About 1,300 generated services, correct or with one or three bugs, in every style of paging. None
  that was correct was accused, and each report was the same with and without `--fresh`.
- About 1,400 runs beside a writer whose changes show in the records. None gave a false fault.
- Reuse's memory, with 300,000 records, wide records, long arrays and long texts. It added 51 MB at
  most.
- Lists of 0 to 3 records, odd URLs, numbers, times and totals, control characters and deep JSON.
  Nothing panicked.

Each example below has offset paging with a `max_size` of 25, an exact total, data that never
changes, and the default options.

### Bug 1: a range that finds nothing between two different values passes
**Input.** 50 records, with `id` and `price` both 1 to 50, and this field:

    "price": {"type": "number", "filters": {"min_price": "at_least", "max_price": "at_most"}}

Each filter works alone. Given both, the service swaps them, as `price BETWEEN :max AND :min` would.
So `min_price=15&max_price=35` lists nothing, though either alone lists records 15 to 35.

**Right answer.** Exit 1, with `Needs: max_price + min_price`. Every real price range is broken, and
SPEC.md's subject is lists that "look right until someone combines two filters".

**What it did.** Exit 0, and `The answers agree in 121 comparisons, on 50 records.` That run had sent
`max_price=35&min_price=15`, and got the empty list. It also passes with `--fresh`, with
`--random 5000`, and with 25 of the seeds 1 to 100. The demo's correct shop, with `since` and `until`
swapped in that way, passes with 3 of the seeds 1 to 20.

On a `text` field it passed with all 20 seeds. There the 60 names were chair, desk, lamp, rug and
shelf, with `from` as `at_least`, and `to` as `at_most` or `below`. With `below`, so did a service
that lists nothing whenever it gets both ends.

### Bug 2: a `search` that's ignored beside another filter or a sort passes
**Input.** 60 records. Record i is named "Handmade " and then item i % 5 of lamp, desk, rug, chair and
shelf. Its status is item i % 3 of new, used and sold, and its price is 7i % 20. The fields are:

    "name": {"type": "text", "filters": {"q": "search"}},
    "price": {"type": "number", "ascending": "sort=price"},
    "status": {"type": "code", "filters": {"status": "equals"}}

`q` finds the names that contain it, but the service ignores it whenever `status` is sent. A second
service ignores it whenever `sort` is.

**Right answer.** Exit 1, with `Needs: q + status`, or `Needs: q + sort by price`. However a search
matches, adding a filter can't add records, and a sort can't change which are listed.

**What it did.** Exit 0 for both, and `The answers agree in 118 comparisons, on 60 records.` In those
runs `q=chair` listed 12 records, `status=sold&q=chair` listed 20, and `q=chair&sort=price` all 60.
Both pass with each of the seeds 1 to 20, with `--fresh` and with `--random 5000`. So do the names
"Product 1" to "Product 60", with each of those seeds. With `contains` for `search`, both are found.

The names needn't share a word. With the demo's `q` described as `search`, a shop that ignores it
under both sorts by name passes with 5 of the seeds 1 to 20.

### Gaps for the owner to decide
Each was seen. README.md or NOTES.md allows it, or leaves it open.
- **False faults from hidden writes are usual, where README.md says "rare".** A correct list of 60 was
  ordered by an `updated_at` that its records don't show, and a record was touched at every 5th
  request. It was accused in 19 of 20 runs. The limit is accepted, but is the word right?
- **A collation that ignores more than the program expects is accused,** of two faults each time. That
  was so where ねこ equals ネコ, ｶﾞ equals ガ, Йод equals иод, or Acme® equals Acme. README.md says that
  a text is left to the service's collation.
- **A service that counts null as false is accused** when `archived=false` lists a null. NOTES.md
  allows that habit for ranges, and is silent on `equals`.
- **A range on a text that takes the wrong side passes,** and so does a sort by a text that skips its
  first letter.
- **A list that's shuffled for every page gets no verdict,** though it loses records for every user.
- **One bug can be printed as three faults.** A filter that's dropped after the first page gave a
  repeat, a record that's ruled out and a wrong total.
- **A total of `60.0` stops the run,** and so does a name that's twice in one object, which is
  reported as "it isn't JSON".
