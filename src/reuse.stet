// Keeps the lists that a run has read, so that it needn't ask for them again. A list is kept whole,
// so that its pages are of one age, and no old cursor is ever sent.
import bytes
import lru { Lru }
import ./baseline { was_never_stopped }
import ./description { Description }
import ./findings { Findings }
import ./listing { End, Listing, Read }
import ./page { Page }
import ./probe { Probe }
import ./reader { Reader }

// Reuse may add 100 MB to a run's memory. The rest of that is for the list that's being packed, and
// for the gaps that evicted lists leave.
pub const max_bytes = 32_000_000

// What an Lru takes for each entry, apart from its key and its value.
const entry_bytes = 160

// One cache serves one reader, for which a read always starts with the same request.
pub type Cache { lists: Lru<Text, Kept> }

// The pages are packed, since parsed records take several times the memory.
data Kept { wanted: Read, pages: List<List<u8>>, end: End, trust: Trust }

// A service may reshuffle a sort's ties only now and then, and one read would hide that for good.
type Trust = reusable | seen_once | unsteady

table sorted_trust(earlier: Trust, is_same: Bool) -> Trust {
  :reusable or :seen_once | true => :reusable
  _                       | _    => :unsteady
}

// With no room, nothing is ever kept.
pub fn Cache.new(room: Size) -> Cache {
  Cache { lists: Lru.new(max_entries: Int.max_value(), max_weight: room) }
}

pub spec fn was_read(wanted: Read, listing: Listing) -> Bool {
  any Reader.read(_, asked) returned answer { asked == wanted and identical(answer, listing) }
}

pub spec fn was_found(wanted: Read, listing: Listing) -> Bool {
  any Cache.find(_, asked) returned found {
    asked == wanted and found is some(kept) and identical(kept, listing)
  }
}

fn key_of(wanted: Read) -> Text { "{wanted.page_size} {wanted.search.query()}" }

// Answers each of the probe's reads, from memory where it can. The data may have changed since a
// list was kept, so if the lists have a contradiction that no `known` fault explains, those that
// were reused are asked for again.
pub fn Cache.answer(edit self, probe: Probe, reader: Reader, known: Findings) -> List<Listing> {
  claim if succeeds { probe.is_answered_by(result) }
  claim if succeeds { was_never_stopped() }

  // Each list answers its own read, and only a fresh one can lead to a trial.
  claim if succeeds {
    every at, wanted in probe.reads() {
      was_read(wanted, result[at])
        or (was_found(wanted, result[at])
          and explains_all(known, probe, result, reader.description))
    }
  }

  reads = probe.reads()
  var listings = List<Listing>(), is_reused = List<Bool>()
  for at, wanted in reads {
    invariant listings.size == at and is_reused.size == at and was_never_stopped()
    invariant every i in 0..at { answers(listings[i], reads[i]) }
    invariant every i in 0..at {
      if is_reused[i] { was_found(reads[i], listings[i]) } else { was_read(reads[i], listings[i]) }
    }

    kept = @find(wanted)
    is_reused.push(kept is not none)
    listings.push(kept else @refresh(wanted, reader))
  }

  if not is_reused.has(true) { return listings }
  if probe.check(listings, reader.description).all(seen => known.explain(seen)) { return listings }

  for at, wanted in reads {
    invariant listings.size == reads.size and was_never_stopped()
    invariant every i in 0..reads.size { answers(listings[i], reads[i]) }
    invariant every i in 0..reads.size {
      if i < at or not is_reused[i] { was_read(reads[i], listings[i]) }
    }

    if not is_reused[at] { continue }
    listings[at].pages.clear()  // A long list is freed before it's read again.
    listings[at] = @refresh(wanted, reader)
  }

  listings
}

spec fn answers(listing: Listing, wanted: Read) -> Bool {
  listing.search == wanted.search and listing.page_size == wanted.page_size
}

spec fn explains_all(
  known: Findings,
  probe: Probe,
  listings: [Listing],
  description: Description,
) -> Bool {
  if probe.check(listings, description) returns found { found.all(seen => known.explain(seen)) }
}

pub fn Cache.find(edit self, wanted: Read) -> Listing? {
  // A list is only ever found for the read that it was kept for.
  claim if result is some(found) {
    found.search == wanted.search
      and found.page_size == wanted.page_size
      and any entry in old @lists.entries {
        entry.value.wanted == wanted
          and entry.value.end == found.end
          and identical(entry.value.pages.map(unpack), found.pages)
      }
  }

  claim every entry in @lists.entries { lru.is_among(entry.key, entry.value, old @lists.entries) }

  kept = try @lists.lookup(key_of(wanted))
  if kept.wanted != wanted or kept.trust is not :reusable { return none }

  pages = kept.pages.map(unpack)
  Listing { search: wanted.search, page_size: wanted.page_size, pages, end: kept.end }
}

// Asks the service, whatever is kept.
fn Cache.refresh(edit self, wanted: Read, reader: Reader) -> Listing {
  claim if succeeds {
    result.search == wanted.search and result.page_size == wanted.page_size
  }

  claim if succeeds { was_read(wanted, result) and was_never_stopped() }

  listing = reader.read(wanted)
  @keep(listing)
  listing
}

// `listing` has to have come from the service just now.
pub fn Cache.keep(edit self, listing: Listing) {
  // It's kept for its own read, and the lists of other reads are left as they were, or dropped.
  claim every entry in @lists.entries {
    lru.is_among(entry.key, entry.value, old @lists.entries)
      or (entry.value.wanted.search == listing.search
        and entry.value.wanted.page_size == listing.page_size
        and entry.value.end == listing.end
        and are_packed(listing.pages, entry.value.pages))
  }

  wanted = Read { search: listing.search, page_size: listing.page_size }
  key = key_of(wanted)
  pages = pack(listing.pages, @lists.max_weight / 2) else return @lists.remove(key)

  var trust: Trust = if wanted.search.sort is none { :reusable } else { :seen_once }
  if trust is :seen_once and @lists.lookup(key) is some(earlier) {
    trust = sorted_trust(earlier.trust, earlier.pages == pages and earlier.end == listing.end)
  }

  kept = Kept { wanted, pages, end: listing.end, trust }
  weight = entry_bytes + 2 * key.size + memory_size(kept)
  _ = @lists.put(key, kept, weight)
}

// Returns none if they may not fit in `room`. A page is measured first, as one may be of any size.
fn pack(pages: [Page], room: Int) -> List<List<u8>>? {
  claim if result is some(all_packed) { are_packed(pages, all_packed) }

  var packed = List<List<u8>>(), used = 0
  for listed in pages {
    at_most = memory_size(listed)
    if at_most > room - used { return none }

    // A buffer that grew by doubling would leave its old copies behind.
    var encoded = List<u8>()
    encoded.reserve_exact(at_most)
    bytes.encode_to(listed, edit encoded)
    encoded.shrink_to_fit()
    used += memory_size(encoded)
    packed.push(encoded)
  }

  packed
}

spec fn are_packed(pages: [Page], packed: [List<u8>]) -> Bool {
  packed.size == pages.size and every at, listed in pages { packed[at] == bytes.encode(listed) }
}

fn unpack(packed: List<u8>) -> Page {
  bytes.try_decode<Page>(packed) else panic("a page reads back as it was packed")
}

fn memory_size<T: Owned>(held: T) -> Int {
  bytes.memory_size(held) else panic("a list holds nothing but plain data")
}
