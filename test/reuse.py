#!/usr/bin/env python3
"""Counts the requests that reuse saves the built program, and the memory that it costs."""
import functools
import json
import os
import subprocess
import sys
import threading
from http.server import BaseHTTPRequestHandler, HTTPServer
from pathlib import Path
from urllib.parse import urlsplit

DEMO = Path(__file__).resolve().parent.parent / "demo"
sys.dont_write_bytecode = True
sys.path.insert(0, str(DEMO))
import shop


def run(answer, description, *options):
    """Returns the report of a run that passes, the paths that it asked for, and its peak bytes."""
    heard = []

    class Handler(BaseHTTPRequestHandler):
        def do_GET(self):
            heard.append(self.path)
            body = answer(urlsplit(self.path).query)
            self.send_response(200)
            self.send_header("Content-Length", str(len(body)))
            self.end_headers()
            self.wfile.write(body)

        def log_message(self, *_):
            pass

    with HTTPServer(("127.0.0.1", 0), Handler) as server:
        threading.Thread(target=server.serve_forever, daemon=True).start()
        address = f"http://127.0.0.1:{server.server_port}/products"
        command = [os.environ["PROGRAM"], address, description, *options]
        with subprocess.Popen(command, stdout=subprocess.PIPE, encoding="utf-8") as program:
            report = program.stdout.read()
            _, status, usage = os.wait4(program.pid, 0)
        server.shutdown()

    assert status == 0, report
    return report, heard, usage.ru_maxrss * (1 if sys.platform == "darwin" else 1024)


def check_memory(kind):
    """`kind` is the type of a long text, or None to leave it undescribed."""
    db = shop.stock(300)

    def answer(query):
        page = shop.list_products(db, shop.read_query(query), is_buggy=False)
        products = [{**product, "story": "a" * 10_000} for product in page["products"]]
        return json.dumps({**page, "products": products}).encode()

    described = json.loads((DEMO / "shop.json").read_text())
    described["paging"]["max_size"] = 50
    described["fields"] = {name: described["fields"][name] for name in ("price", "added")}
    if kind:
        described["fields"]["story"] = {"type": kind}
    Path("stories.json").write_text(json.dumps(described))

    report, heard, peak = run(answer, "stories.json")
    fresh_report, fresh_heard, fresh_peak = run(answer, "stories.json", "--fresh")
    assert report == fresh_report and len(heard) < len(fresh_heard), report
    assert peak - fresh_peak <= 100_000_000, (peak, fresh_peak)


def check_requests():
    db = shop.stock(1000)

    # Running the SQL again for each page would take most of the script's time.
    @functools.cache
    def whole_list(search):
        return shop.list_products(db, {**dict(search), "limit": 1000}, is_buggy=False)

    def answer(text):
        query = shop.read_query(text)
        size, start = int(query.pop("limit")), int(query.pop("offset"))
        whole = whole_list(tuple(query.items()))
        return json.dumps({**whole, "products": whole["products"][start : start + size]}).encode()

    report, heard, _ = run(answer, DEMO / "shop.json")
    fresh_report, fresh_heard, _ = run(answer, DEMO / "shop.json", "--fresh")
    assert report == fresh_report == "The answers agree in 693 comparisons, on 1,000 records.\n"
    assert len(heard) <= 15_000 and len(fresh_heard) == 26_583, (len(heard), len(fresh_heard))
    assert set(heard) == set(fresh_heard)


# A child's peak starts at this script's own, so memory is checked while that's small.
check_memory(None)
check_memory("code")
check_requests()
