# Notes

## Rules that must always hold
1. A service that answers correctly is never accused, and passes when its records can show each
   filter and sort at work. It needs no `ignore` for signed URLs that differ in every answer. Nor do
   these count against it: links that give every list exactly, two filters that leave nothing to
   list, the order of an array's elements, a value that holds the separator, and which elements meet
   two filters.
2. I'm told of a fault only if it happened again while the baseline held still. So I'm never told of
   one that only comes from writes that the records show, whether or not I described the field,
   unless I told it to ignore that field.
3. Tied records may come in any order, unless the service promises one.
4. Paging that repeats a record or loses one is a fault, even among ties.
5. Every simplified example still shows the contradiction that it started from.
6. I'm only told that everything agrees if everything could be checked, and every filter and sort
   that I described was seen to work. A filter that takes several values has to heed more than one.
7. My client's data is only read, and never changed.
8. An answer is never used for any request but its own. For a service whose answer goes only by the
   URL, the report is the same with and without `--fresh`.
9. No answer can send a request, my token or my key to any address but the one that I gave.

The owner accepts that rules 1 and 2 have the limits that README.md gives.

## Other rules

### The baseline, and changing data
- The baseline is read unsorted, or else under the first sort that pages steadily.
- Before a new fault other than an error is reported, the baseline is read nine more times, at
  uneven intervals. The contradiction is set aside if it changes and then changes back. If an
  undescribed field changes, the contradiction is repeated again, with that change counted.
- A comparison whose contradiction is set aside is tried three times in all. If it never settles,
  the run can't pass. If the baseline moved too, the report says that unsteady paging can look the
  same.
- An undescribed field that's null is the same as one that's missing, and the order of an object's
  members is no change. Moving a value from one of an array's objects to another is one.
- Undescribed fields aren't named for a contradiction during which a described value changed too. If
  they only moved between an array's objects, the report names the array, as `variants[]`.
- If only a later page of the baseline answers with an error, errors are still reported, and the run
  stops at the first contradiction of any other kind.
- Where a comparison's repeats list records that the baseline lacks, each list has to be the same in
  both, as a baseline would be, or its contradiction is set aside. It always is if the baseline ends
  at a 204, 400, 404, 416 or 422 where its total promises more. Neither applies to an error, or to
  a comparison of the plain list with itself.

### The values that are sent
- A run can't pass with fewer than two records, or with a field or a filter that has no value to
  sample. That's known from the baseline, so it's said even if the run stops early.
- Empty values, and values with spaces at either end, aren't sent. Nor is one whose end could be
  read as the start of the separator, as in `a|` before `||`.
- A word is a run of letters and digits in any script, with their accents and vowel signs. If every
  text has each word that was sampled, the longest word that some text lacks is sent too.
- Until a filter has been seen to work, it's sent up to 100 of the records' values or words, in the
  list's order. For `contains`, that includes whole texts with no punctuation. Until it has been
  seen to heed two values, it's sent up to 100 further groups of two. If either limit leaves some
  unsent, its "Not checked:" line says so.
- Two spellings of one number or time are never sent together. Two texts that may count as equal
  are.
- A comma between values is sent as it is, and any other separator is percent-encoded.
- Each filter is read at two page sizes with its longest list, and with the one that's nearest to
  half of the records. To find them, up to 100 of the commonest values or words are sent.
- The list that's read under each sort is the filter's shortest that leaves a record out. An empty
  one is only used if there's no other.
- Two filters are sent together in both orders, with values that leave something to list if there
  are any. Their further values, for that or for a range, come from the likeliest records first, and
  are skipped if either filter wasn't seen to work.

### Filters, ranges and sorts
- The same records have to show twice running that a filter leaves one out, or heeds two values. A
  sort by a text in an order of its own has to differ from the unsorted list twice running.
- A record that two filters each list alone has to be listed for both together, even for the ends of
  a range, unless they're two searches or are on arrays.
- Two filters on one array, even on one field, only have to list a record if the elements that meet
  both are enough. An `all_of` with several values is never tied to a filter on its own field, as no
  one element can meet it. Two of those on different members needn't list a record at all.
- Each range is sent two different values with room between them, if the records have two. There's
  room between any two different numbers or times, even 10 and 11. A range on a text only gets
  different values once each end's own list has shown their order, so it's never sent backwards.
- A record with no value may fall on one side of a range or on neither, as in SQL. It's only on both
  where two inclusive ends meet at 0 or false, since some services count it as that. `none_of` may
  list it or not, but the lists for one value and for several have to agree about it.
- A record with no value may sort anywhere, whatever is promised about ties. An empty `code` is a
  value, so it's a fault if it sorts last.
- Each sort is read twice and compared with itself, even with no paging or filter. A promise about
  ties passes when no records tie.
- Texts that differ only in case, accents, spaces or punctuation may or may not count as equal.
  That covers ASCII's symbols, but not others such as € or ®. Such texts are one value to a sort,
  unless it lists them in an order that tells them apart.
- Alphabetical order may also ignore case alone, and may go word by word or ignore spaces.
- A date stands for its first moment, and a time with no offset is in UTC.

### Errors and refusals
- A request is tried four times if it gets no answer, or a 408, 429, 500, 502, 503 or 504.
- A redirect, a 401, a service that stays silent or busy, or a failing baseline stops the run, which
  still prints the faults found so far.
- Any other error that repeats for a search is a fault, even a 414 for one of the service's own
  values, apart from these refusals:
  - A 204, a 404 or a missing list is an empty page, except as the first page of an unfiltered list.
  - A 400, a 416 or a 422 for a later page, by offset or by number, is the end of the list.
  - A 400 or a 422 finds nothing, if the two ends of a range leave room for no value.
  - A 400 or a 422 for a first page shows nothing, if the search has a word from beyond the first
    sample, which may be too short. So it does for two filters, other than a range's ends, that were
    chosen to leave nothing to list, such as a city and another country.

### Pages, totals and links
- Past the end of a list that's paged by offset or by number, the same page may come again and
  again.
- A total has to be exact on every page that has one, apart from an empty one past the end. Where
  one is described, a search whose first page lists records without it is a fault. Later pages, and
  a search that finds nothing, may go without. A plain list with no total stops the run.
- A `next` that's missing, null, false or empty ends a list. Any number is a cursor, even 0, so an
  error for it is a fault.
- A `next` is a link if it's an http or https URL, if it starts with the list's own path, or if it
  has a query and starts with `/`, `./` or `../`. So is any other whose query has the cursor's
  parameter, or has some `name=value` and leads to the list's path. The last record's id is never
  one.
- A link's fragment is dropped. What a URL can't hold, such as a space or a quote, is
  percent-encoded, there and in the query that I gave.
- A link pages only by its path if it names another path, and its query has nothing but a page size
  that the first page's lacked.

### Faults
- Once paging is known to be broken for a search, a missing record is put down to that, unless the
  total shows that the list is whole.
- Like faults in paging, totals, ties or combinations of parameters are printed as one, with the
  other parameters named. A fault that needs fewer of a filter's values replaces one that needs
  more.
- An example may have one filter more than its "Needs" line, to keep its lists short. A list of more
  than four pages is printed as its first two and its last.

### Reuse
- A list is reused whole or not at all, so its pages are of one age, and no old cursor is sent. When
  the room is full, the list that was used longest ago goes first.
- A comparison's second and third tries, shrinking, and further values for paging or for two filters
  together are always asked afresh. A sorted list is only reused once it has come the same twice,
  and never after it has differed, since its ties may be reshuffled only now and then.
- If a comparison with reused lists has a contradiction that no known fault explains, those lists
  are asked for again first. That isn't a try, and what goes away then isn't counted as set aside.

### Descriptions
- `[]` has to follow a name, and to end the path or come before a dot. Two in a path are refused in
  `ignore` too, and a path there only leads into an array that's described.
- A filter that's written as an object needn't have a separator.
