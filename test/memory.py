#!/usr/bin/env python3
"""Checks the memory that reuse costs the built program."""
import sys

sys.dont_write_bytecode = True
from harness import demo_description, demo_shop, measure


def check_memory(kind):
    """`kind` is the type of a long text, or None to leave it undescribed."""
    db = demo_shop.stock(300)

    def answer(query):
        page = demo_shop.list_products(db, demo_shop.read_query(query), is_buggy=False)
        products = [{**product, "story": "a" * 10_000} for product in page["products"]]
        return {**page, "products": products}

    described = demo_description()
    described["paging"]["max_size"] = 50
    described["fields"] = {name: described["fields"][name] for name in ("price", "added")}
    if kind:
        described["fields"]["story"] = {"type": kind}

    reusing, heard = measure(answer, described)
    fresh, fresh_heard = measure(answer, described, "--fresh")
    assert reusing.report == fresh.report and len(heard) < len(fresh_heard), reusing.report
    assert reusing.peak_bytes - fresh.peak_bytes <= 100_000_000, (reusing, fresh)


check_memory(None)
check_memory("code")
