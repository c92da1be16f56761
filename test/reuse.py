#!/usr/bin/env python3
"""Counts the requests that reuse saves the built program."""
import functools
import sys

sys.dont_write_bytecode = True
from harness import demo_description, demo_shop, measure


def check_requests():
    db = demo_shop.stock(1000)

    # Running the SQL again for each page would take most of the script's time.
    @functools.cache
    def whole_list(search):
        return demo_shop.list_products(db, {**dict(search), "limit": 1000}, is_buggy=False)

    def answer(text):
        query = demo_shop.read_query(text)
        size, start = int(query.pop("limit")), int(query.pop("offset"))
        whole = whole_list(tuple(query.items()))
        return {**whole, "products": whole["products"][start : start + size]}

    reusing, heard = measure(answer, demo_description())
    fresh, fresh_heard = measure(answer, demo_description(), "--fresh")
    passed = "The answers agree in 693 comparisons, on 1,000 records.\n"
    assert reusing.report == fresh.report == passed
    assert len(heard) <= 15_000 and len(fresh_heard) == 26_583, (len(heard), len(fresh_heard))
    assert set(heard) == set(fresh_heard)


check_requests()
