# Notes

## Open questions
- A link such as `/items/page/2?limit=10` may give every list exactly, but its query alone leads back
  to the first page. Rules 14 and 15 then leave no way to check it, so the run stops with no verdict.
  Should a path beneath the one that you gave be followed?

## Rules that must always hold
1. A service that answers correctly is never accused, and passes when its records can show each
   filter and sort at work.
2. I'm told of a fault only if it happened again while the baseline held still.
3. Tied records may come in any order, unless the service promises one.
4. Paging that repeats a record or loses one is a fault, even among ties.
5. Every simplified example still shows the contradiction that it started from.
6. I'm never told that everything agrees when something couldn't be checked, or unless every
   filter and sort that I described was seen to work.
7. My client's data is only read, and never changed.
8. I'm never told of a fault that only comes from writes that the records show, whether or not I
   described the field, unless I told it to ignore that field.
9. A correct service passes, with no `ignore`, when its records hold signed URLs that differ in
   every answer.
10. A filter that takes several values never passes unless it was seen to heed more than one.
11. A correct service is never accused because of the order of an array's elements, a value that
    holds the separator, or which elements meet two filters.
12. An answer is never used for any request but its own.
13. For a service whose answer goes only by the URL, the report is the same with and without
    `--fresh`.
14. No answer can send a request, my token or my key to any address but the one that I gave.
15. A service whose links give every list exactly is never accused for them.
16. A correct service still passes, even where two of its filters leave nothing to list.

The owner accepts that rules 1 and 8 have the limits that README.md gives.

## Other rules
- The baseline is the whole list's records, in any order. It's read unsorted, or under the first
  sort that pages steadily.
- Before a new fault other than an error is reported, the baseline is read nine more times, at
  uneven intervals. The contradiction is set aside if it changes and then changes back. If an
  undescribed field changes, the contradiction is repeated again, with that change counted.
- An undescribed field that's null is the same as one that's missing, and the order of an object's
  members is no change. A path in `ignore` only leads into an array that's described.
- Undescribed fields aren't named for a contradiction during which a described value changed too.
- A comparison whose contradiction is set aside is tried three times in all. If it never settles,
  the run can't pass.
- Nor can it pass with fewer than two records, or with a field or a filter that has no value to
  sample. That's known from the baseline, so it's said even if the run stops early.
- If paging loses records at random under every sort, as when a list is shuffled for every page, the
  baseline never holds still, and the run gives no verdict. A URL whose list fits one page gets
  around it.
- A run that saw the baseline move, and left a comparison unsettled, says that unsteady paging can
  look the same as changing data.
- If every text has each word that was sampled, the longest word that some text lacks is sent too.
- A filter that hasn't been seen to work is sent up to 100 of the records' values or words, in the
  list's order. For `contains`, that includes whole texts with no punctuation. If that limit leaves
  some unsent, its "Not checked:" line says so, even though the filter may be correct.
- A service may refuse those further words with a 400 or a 422, as too short. That shows nothing.
- A record only counts as left out if the plain list has it and the filter alone doesn't, twice
  running.
- Each filter is read at two page sizes with its longest list, and with the one that's nearest to half
  of the records. To find them, up to 100 of the commonest values or words are sent.
- Each filter's shortest list that leaves a record out is read under each sort, and has to have the
  same records. An empty list is only used if there's no other.
- Each filter is sent beside each other one, in both orders, with a value that leaves out a record
  which the other lists. Values that leave something to list are preferred.
- If the values so far can't do that, or make a range, each of the two filters is sent up to 100 more,
  from the likeliest records first. That's skipped if either wasn't seen to work.
- A record that two filters each list alone has to be listed for both together, unless they're two
  searches or are on arrays.
- A word is a run of letters and digits in any script, with their accents and vowel signs.
- Empty values, and values with spaces at either end, aren't sent.
- Alphabetical order may also ignore case alone, and may go word by word or ignore spaces. Texts
  that may count as equal are one value to a sort, unless it lists them in an order that tells them
  apart.
- A sort by a text in an order of its own has to differ from the unsorted list twice running.
- A record with no value may fall on one side of a range or on neither, as in SQL. It's only on
  both where two inclusive ends meet at 0 or false, since some services count it as that.
- Each sort is read twice and compared with itself, even with no paging or filter.
- A record with no value may sort anywhere, whatever is promised about ties. An empty `code` is a
  value, so it's a fault if it sorts last.
- A promise about ties passes when no records tie.
- Texts that differ only in case, accents, spaces or punctuation may or may not count as equal.
  That covers ASCII's symbols, but not others such as € or ®.
- A date stands for its first moment, and a time with no offset is in UTC.
- A total has to be exact on every page that has one, apart from an empty one past the end.
- Where a total is described, a search whose first page lists records without one is a fault. Later
  pages, and a search that finds nothing, may go without. A plain list with no total stops the run.
- A filtered search may say that nothing matched by a 204, a 404 or a missing list. A numbered page
  past the end may also be a 400, a 416, a 422, or the same page again and again.
- A 400 or a 422 counts as finding nothing when the two ends of a range on one field leave room for
  no value. There's room between any two different numbers or times, even 10 and 11.
- Each range is also sent two different values with room between them, if the records have two, and
  with a record between them if there can be. Refusing that is a fault. So is leaving out a record
  that each end lists alone.
- A range on a text only gets different values once each end's own list has shown their order, so a
  range is never sent the wrong way round.
- Two other filters that were chosen to leave nothing to list, such as a city and another country, may
  be refused with a 400 or a 422. That shows nothing.
- A `next` that's missing, null, false or empty ends a list. Any number is a cursor, even 0, so an
  error for it is a fault.
- A `next` is a link if it's an http or https URL, if it starts with the list's own path, or if it has
  a query and starts with `/`, `./` or `../`. So is any other whose query has the cursor's parameter,
  or has some `name=value` and leads to the list's path. The last record's id is never one.
- A link's fragment is dropped. What a URL can't hold, such as a space or a quote, is percent-encoded,
  there and in the query that I gave.
- A link stops the run if it names another path, and its query has nothing but a page size that the
  first page's lacked.
- A request is tried four times if it gets no answer, or a 408, 429, 500, 502, 503 or 504.
- A redirect, a 401, a service that stays silent or busy, or a failing baseline stops the run, which
  still prints the faults found so far. Any other error that repeats for a search is a fault, even a
  414 for one of the service's own values, apart from the refusals above.
- If only a later page of the baseline answers with an error, errors are still reported, and the run
  stops at the first contradiction of any other kind.
- Where a comparison's repeats list records that the baseline lacks, each list has to be the same in
  both, as a baseline would be, or its contradiction is set aside. It always is if the baseline ends
  at a 204, 400, 404, 416 or 422 where its total promises more. Neither applies to an error, or to
  a comparison of the plain list with itself.
- Once paging is known to be broken for a search, a missing record is put down to that, unless the
  total shows that the list is whole.
- Faults are told apart by what went wrong and which parameters it takes, so one can hide another
  that needs the same parameters until the first is mended.
- Like faults in paging, totals, ties or combinations of parameters are printed as one, with the
  other parameters named. `--all` prints the requests for each.
- An example may have one filter more than its "Needs" line, to keep its lists short. A list of more
  than four pages is printed as its first two and its last.
- `[]` has to follow a name, and to end the path or come before a dot. Two in a path are refused in
  `ignore` too. A filter that's written as an object needn't have a separator.
- Moving a value from one of an array's objects to another is a change. If only undescribed members
  moved, the report names the array, as `variants[]`.
- Two filters on one array, even on one field, only have to list a record if the elements that meet
  both are enough. An `all_of` with several values is never tied to a filter on its own field, as no
  one element can meet it. Two of those on different members needn't list a record at all.
- A value isn't sent if its end could be read as the start of the separator, as in `a|` before `||`.
- A comma between values is sent as it is, and any other separator is percent-encoded.
- Two spellings of one number or time are never sent together. Two texts that may count as equal are.
- A record with no value may be listed by `none_of` or not, but the lists for one value and for
  several have to agree about it.
- Two values only count as heeded if the same records show it twice running. Until they do, up to 100
  further pairs are sent.
- A fault that needs fewer of a filter's values replaces one that needs more.
- A list is reused whole or not at all, so its pages are of one age, and no old cursor is sent.
- The baseline, a contradiction's repeats, a comparison's second and third tries, shrinking, further
  values for paging or for a pair of filters, and the lists that show a filter or a sort at work are
  always asked afresh.
- If a comparison with reused lists has a contradiction that no known fault explains, those lists are
  asked for again first. That isn't a try, and what goes away then isn't counted as set aside.
- A sorted list is only reused once it has come the same twice. If it ever differs, it's asked for
  every time, since its ties may be reshuffled only now and then.
- When the room for reuse is full, the list that was used longest ago goes first.
