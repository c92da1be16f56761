#!/usr/bin/env python3
"""Checks the memory that reuse costs the built program."""
import json
import sys
from pathlib import Path

DEMO = Path(__file__).resolve().parent.parent / "demo"
sys.dont_write_bytecode = True
sys.path.insert(0, str(DEMO))
import shop
from measure import run


def check_memory(kind):
    """`kind` is the type of a long text, or None to leave it undescribed."""
    db = shop.stock(300)

    def answer(query):
        page = shop.list_products(db, shop.read_query(query), is_buggy=False)
        products = [{**product, "story": "a" * 10_000} for product in page["products"]]
        return json.dumps({**page, "products": products}).encode()

    described = json.loads((DEMO / "shop.json").read_text())
    described["paging"]["max_size"] = 50
    described["fields"] = {name: described["fields"][name] for name in ("price", "added")}
    if kind:
        described["fields"]["story"] = {"type": kind}
    Path("stories.json").write_text(json.dumps(described))

    report, heard, peak = run(answer, "stories.json")
    fresh_report, fresh_heard, fresh_peak = run(answer, "stories.json", "--fresh")
    assert report == fresh_report and len(heard) < len(fresh_heard), report
    assert peak - fresh_peak <= 100_000_000, (peak, fresh_peak)


check_memory(None)
check_memory("code")
