# Notes

## Open questions
- SPEC.md doesn't say what makes two faults distinct, and a cause can't be seen from outside. The
  program goes by what went wrong and which parameters it takes, so one fault can hide another that
  needs the same parameters until the first is mended.
- Should a record with no value in a field fall on one side of a range? The program lets it fall on
  one side or neither, as SQL does, but not on both.

## Rules that must always hold
1. A service that answers correctly is never accused.
2. I'm told of a fault only if it happened again while the baseline held still.
3. Tied records may come in any order, unless the service promises one.
4. Paging that repeats a record or loses one is a fault, even among ties.
5. Every simplified example still shows the contradiction that it started from.
6. I'm never told that everything agrees when something couldn't be checked.
7. My client's data is only read, and never changed.
