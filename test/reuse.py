#!/usr/bin/env python3
"""Counts the requests that reuse saves the built program."""
import functools
import json
import sys
from pathlib import Path

DEMO = Path(__file__).resolve().parent.parent / "demo"
sys.dont_write_bytecode = True
sys.path.insert(0, str(DEMO))
import shop
from measure import run


def check_requests():
    db = shop.stock(1000)

    # Running the SQL again for each page would take most of the script's time.
    @functools.cache
    def whole_list(search):
        return shop.list_products(db, {**dict(search), "limit": 1000}, is_buggy=False)

    def answer(text):
        query = shop.read_query(text)
        size, start = int(query.pop("limit")), int(query.pop("offset"))
        whole = whole_list(tuple(query.items()))
        return json.dumps({**whole, "products": whole["products"][start : start + size]}).encode()

    report, heard, _ = run(answer, DEMO / "shop.json")
    fresh_report, fresh_heard, _ = run(answer, DEMO / "shop.json", "--fresh")
    assert report == fresh_report == "The answers agree in 693 comparisons, on 1,000 records.\n"
    assert len(heard) <= 15_000 and len(fresh_heard) == 26_583, (len(heard), len(fresh_heard))
    assert set(heard) == set(fresh_heard)


check_requests()
