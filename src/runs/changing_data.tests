// Other writers and outages must never pass for faults.
import /src/hunt { run }
import /src/service { Service }
import /src/testing/outline { Style }
import /src/testing/shop { Change, Habits, Shop, stock }
import /src/testing/summary { faults }

type Write = reprice | add | remove
type Pause = Int where 1 <= it <= 60
type Writes = List<(Pause, Write)> where it.size <= 60

test "a correct service isn't accused while others write to it" (writes: Writes, habits: Habits) {
  set_time_limit(120s)
  is_fresh = each(false, true)
  with Service = Shop { products: stock(1, 30 + writes.size), habits } {
    var at_request = 0
    for (pause, write) in writes {
      at_request += pause
      Service.schedule(Change.from_name(write.name) else panic("a write is a change"), at_request)
    }

    expect faults(run(habits.reader(), 1, 5, is_fresh)) == ""
  }
}

type Instant = Int where 1 <= it <= 600

test "a correct service passes after one write, whenever it comes" (
  at_request: Instant,
  write: Write,
) with Service = Shop {} {
  Service.schedule(Change.from_name(write.name) else panic("a write is a change"), at_request)
  tally = run(Habits {}.reader(), 1, 5)
  expect tally.verdict() == :agrees and tally.vanished + tally.baseline_moves <= 3
}

type Busy = Int where 1 <= it <= 30
type Pace = Int where 1 <= it <= 12

test "a correct service isn't accused for writes to a field, whether or not it's described" (
  busy: Busy,
  period: Pace,
  style: Style,
  seed: Int,
) {
  set_time_limit(120s)
  habits = Habits { style, recency: each(shop.Recency.orders_list, :breaks_ties) }
  var described = habits.outline().only(["price"])
  if each(false, true) { described.add_field("updated_at", "number") }

  writer = shop.Writer { positions: copy shop.scattered(0, 30, seed)[..busy], period }
  with Service = Shop { habits, writer } { expect faults(run(described.reader(), 1, 0)) == "" }
}

// Such a writer soon brings the list back to an order that it had before.
test "a correct service isn't accused while a few of its records are edited in turn" {
  habits = Habits { recency: :orders_list }
  reader = habits.outline().only(["price"]).reader()
  writer = shop.Writer { positions: shop.scattered(0, each(2..6)), period: each(1..8) }
  with Service = Shop { products: stock(1, each(20, 40, 60)), habits, writer } {
    expect faults(run(reader, 1, 0)) == ""
  }
}

test "a correct service isn't accused while a value keeps changing back, described or not" {
  habits = Habits { recency: each(shop.Recency.orders_list, :breaks_ties) }
  reader = habits.outline().only(["price"]).reader()
  writer = shop.Writer {
    positions: copy shop.scattered(0, 30)[..each(1, 2, 3)],
    period: each(1..8),
    does: each(shop.Edit.flips_price, :flips_rank),
  }

  is_fresh = each(false, true)
  with Service = Shop { habits, writer } { expect faults(run(reader, 1, 5, is_fresh)) == "" }
}

test "data that never holds still gives no verdict"
    with Service = Shop { flaws: [:ignores("status")] } {
  for at_request in 1..20_000 { Service.schedule(:reprice, at_request) }
  tally = run(Habits {}.reader(), 1, 0)
  expect tally.verdict() == :inconclusive and tally.baseline_moves > 0
}

test "writes behind a page that fails aren't taken for faults"
    with Service = Shop { flaws: [:fails_from(12)] } {
  for at_request in 1..20_000 { Service.schedule(:replace_last, at_request) }
  expect faults(run(Habits {}.reader(), 1, 0)) == "errors"
}

type Depth = Int where 1 <= it <= 24
type Period = Int where 1 <= it <= 6

test "wherever the plain list fails, that's the only fault of a shop that others write to" (
  depth: Depth,
  period: Period,
  has_total: Bool,
) {
  habits = Habits { style: each(Style.offset, :page, :cursor), has_total }
  with Service = Shop { habits, flaws: [:fails_from(depth)] } {
    for write in 1..2000 { Service.schedule(:replace_last, write * period) }
    expect faults(run(habits.reader(), 1, 0)) == "errors"
  }
}

// The plain list ends within its first 12 records, and the writer only edits those after them.
fn faults_behind_end(habits: Habits, status: u16, writer: shop.Writer) -> Text {
  reader = habits.outline().only(["price"]).reader()
  with Service = Shop { products: stock(1, 60), habits, flaws: [:ends_at(1, status)], writer } {
    faults(run(reader, 1, 5))
  }
}

test "however the plain list ends early, writes to the rest add no fault" (
  period: Period,
  habits: Habits,
  seed: Int,
) {
  set_time_limit(120s)
  if habits.style is :unpaged { return }
  status = each(u16(200), 204, 404, 400, 416, 422)
  writer = shop.Writer { positions: shop.scattered(12, 60, seed), period, does: :reprices }

  // After a cursor these are errors, and don't pass for the end.
  if habits.style is :cursor and status is 400 | 416 | 422 { return }
  expect faults_behind_end(habits, status, writer) == "paging"
}

type Hidden = Int where 12 <= it < 60

test "behind a refused page, even a price that keeps changing back adds no fault" (
  position: Hidden,
  period: Period,
) {
  writer = shop.Writer { positions: [position], period, does: :flips_price }
  expect faults_behind_end(Habits {}, each(u16(204), 404, 400, 416, 422), writer) == "paging"
}

test "an outage is never a fault or a pass" (at_request: u8) with Service = Shop {} {
  Service.schedule(:go_down, Int(at_request) + 1)
  expect run(Habits {}.reader(), 1, 0, is_fresh: each(false, true)).verdict() == :inconclusive
}
