#!/usr/bin/env python3
"""Runs the built program against the demo's shop, and replays requests that it prints."""
import json
import os
import re
import subprocess
import sys
import threading
from contextlib import contextmanager
from pathlib import Path
from urllib.request import ProxyHandler, build_opener

DEMO = Path(__file__).resolve().parent.parent / "demo"
sys.dont_write_bytecode = True
sys.path.insert(0, str(DEMO))
import shop


@contextmanager
def serving(count, is_buggy):
    with shop.make_server(0, count, is_buggy) as server:
        threading.Thread(target=server.serve_forever, daemon=True).start()
        try:
            yield f"http://127.0.0.1:{server.server_port}/products?shop=7"
        finally:
            server.shutdown()


def run(address, exit_code):
    command = [os.environ["PROGRAM"], address, DEMO / "shop.json"]
    done = subprocess.run(command, capture_output=True, encoding="utf-8", timeout=300)
    assert (done.returncode, done.stderr) == (exit_code, ""), done
    return done.stdout


def replay(fault):
    opener = build_opener(ProxyHandler({}))
    return [json.load(opener.open(address)) for address in re.findall(r"GET (\S+)", fault)]


def ids(pages):
    return [product["id"] for page in pages for product in page["products"]]


with serving(400, is_buggy=False) as address:
    assert run(address, 0).endswith("on 400 records.\n")

with serving(400, is_buggy=True) as address:
    report = run(address, 1)
    blocks = report.split("\n\n")[:-1]
    needs = [re.search(r"Needs: (.*)", block)[1] for block in blocks]
    assert sorted(needs) == ["min_price + status", "q", "sort by name", "until"], report
    faults = dict(zip(needs, blocks))
    assert all(block.count("GET") <= 4 and "more pages" not in block for block in blocks), report

    wide, *narrow = replay(faults["until"])
    dropped = int(re.search(r"lists record (\d+)", faults["until"])[1])
    assert dropped in ids([wide]) and dropped not in ids(narrow), report

    [page] = replay(faults["min_price + status"])
    wanted = re.search(r"status=(\w+)", faults["min_price + status"])[1]
    assert any(product["status"] != wanted for product in page["products"]), report

    pages = replay(faults["q"])
    assert pages[0]["meta"]["total"] > len(set(ids(pages))) and not pages[-1]["products"], report
