"""A small shop on SQLite, with four bugs for filters-agree to find. shop.json describes it."""
import argparse
import datetime
import json
import random
import sqlite3
from http.server import BaseHTTPRequestHandler, HTTPServer
from urllib.parse import parse_qs, urlsplit

# A filter that takes several values is given them as a JSON array.
FILTERS = {
    "q": "name LIKE '%' || ? || '%'",
    "status": "status = ?",
    "not_status": "status <> ?",
    "statuses": "status IN (SELECT value FROM json_each(?))",
    "tags": "EXISTS (SELECT value FROM json_each(tags) INTERSECT SELECT value FROM json_each(?))",
    "all_tags": "NOT EXISTS (SELECT value FROM json_each(?) EXCEPT SELECT value FROM json_each(tags))",
    "min_price": "price >= ?",
    "price_below": "price < ?",
    "since": "added >= ?",
    "until": "added <= ?",
}
SORTS = {None: "id", "name": "name", "-name": "name DESC", "price": "price", "-price": "price DESC"}
TAGS = ["sale", "eco", "gift", "handmade", "two, matching"]


def stock(count):
    db = sqlite3.connect(":memory:", check_same_thread=False)
    db.row_factory = sqlite3.Row
    db.execute(
        "CREATE TABLE products (id INTEGER PRIMARY KEY, name TEXT COLLATE NOCASE,"
        " status TEXT, price REAL, added TEXT, tags TEXT)"
    )
    rng = random.Random(1)
    for _ in range(count):
        look = rng.choice(["Red", "red", "Oak", "Crème", "B&W"])
        thing = rng.choice(["lamp", "desk", "chair", "rug", "shelf"])
        status = rng.choice(["new", "used", "sold"])
        price = None if rng.random() < 0.1 else rng.randrange(1, 20) * 2.5
        added = datetime.date(2026, 1, 1) + datetime.timedelta(rng.randrange(365))
        tags = rng.sample(TAGS, rng.randrange(4))
        row = (f"{look} {thing}", status, price, added.isoformat(), json.dumps(tags))
        db.execute("INSERT INTO products VALUES (NULL, ?, ?, ?, ?, ?)", row)
    return db


def read_query(text):
    query = {}
    for name, values in parse_qs(text).items():
        if name == "statuses":
            query[name] = json.dumps(values[0].split(","))
        else:
            query[name] = json.dumps(values) if name in ("tags", "all_tags") else values[0]
    return query


def list_products(db, query, is_buggy):
    filters = {name: sql for name, sql in FILTERS.items() if name in query}
    limit, offset = int(query.get("limit", 25)), int(query.get("offset", 0))
    tiebreak = "id"
    if is_buggy:
        if "until" in filters:
            filters["until"] = "added < ?"  # 1. The last day is left out.
        if "min_price" in filters:
            filters.pop("status", None)  # 2. One filter replaces another.
        tiebreak = "random()"  # 3. Ties come in a new order for each page.

    def select(columns, names, rest=""):
        where = " AND ".join(filters[name] for name in names) or "1"
        values = [query[name] for name in names]
        return db.execute(f"SELECT {columns} FROM products WHERE {where} {rest}", values)

    counted = [name for name in filters if not (is_buggy and name == "q")]  # 4. It forgets q.
    order = f"ORDER BY {SORTS[query.get('sort')]}, {tiebreak} LIMIT {limit} OFFSET {offset}"
    rows = select("*", filters, order)
    return {
        "products": [{**row, "tags": json.loads(row["tags"])} for row in rows],
        "meta": {"total": select("count(*)", counted).fetchone()[0]},
    }


def make_server(port, count, is_buggy):
    db = stock(count)

    class Handler(BaseHTTPRequestHandler):
        def do_GET(self):
            query = read_query(urlsplit(self.path).query)
            body = json.dumps(list_products(db, query, is_buggy)).encode()
            self.send_response(200)
            self.send_header("Content-Type", "application/json")
            self.send_header("Content-Length", str(len(body)))
            self.end_headers()
            self.wfile.write(body)

        def log_message(self, *_):
            pass

    return HTTPServer(("127.0.0.1", port), Handler)


if __name__ == "__main__":
    parser = argparse.ArgumentParser(description=__doc__)
    parser.add_argument("--port", type=int, default=8080)
    parser.add_argument("--products", type=int, default=60)
    parser.add_argument("--correct", action="store_true", help="leave out the bugs")
    options = parser.parse_args()
    make_server(options.port, options.products, not options.correct).serve_forever()
