#!/usr/bin/env python3
"""Runs the built program against the demo's shop, and replays requests that it prints."""
import json
import re
import sys
from urllib.request import ProxyHandler, build_opener

sys.dont_write_bytecode = True
from harness import demo_description, demo_shop, run, running


def report_on(address, exit_code):
    return run(f"{address}/products?shop=7", demo_description(), exit_code=exit_code).report


def replay(fault):
    opener = build_opener(ProxyHandler({}))
    return [json.load(opener.open(address)) for address in re.findall(r"GET (\S+)", fault)]


def ids(pages):
    return [product["id"] for page in pages for product in page["products"]]


with running(demo_shop.make_server(0, 400, is_buggy=False)) as address:
    assert report_on(address, 0).endswith("on 400 records.\n")

with running(demo_shop.make_server(0, 400, is_buggy=True)) as address:
    report = report_on(address, 1)
    blocks = report.split("\n\n")[:-1]
    needs = [re.search(r"Needs: (.*)", block)[1] for block in blocks]
    assert sorted(needs) == ["min_price + status", "q", "sort by name", "until"], report
    faults = dict(zip(needs, blocks))
    assert all(block.count("GET") <= 4 and "more pages" not in block for block in blocks), report

    wide, *narrow = replay(faults["until"])
    dropped = int(re.search(r"lists record (\d+)", faults["until"])[1])
    assert dropped in ids([wide]) and dropped not in ids(narrow), report

    [page] = replay(faults["min_price + status"])
    wanted = re.search(r"status=(\w+)", faults["min_price + status"])[1]
    assert any(product["status"] != wanted for product in page["products"]), report

    pages = replay(faults["q"])
    assert pages[0]["meta"]["total"] > len(set(ids(pages))) and not pages[-1]["products"], report
