#!/usr/bin/env python3
"""Checks where the built program sends a link's query, and that it arrives byte for byte."""
import select
import socket
import sys
from urllib.parse import parse_qsl, urlsplit

sys.dont_write_bytecode = True
from harness import run, serving

ITEMS = [{"id": i, "status": ["new", "used", "sold"][i % 3]} for i in range(1, 61)]
given = set()


def answer(text):
    query = dict(parse_qsl(text))
    status, start = query.get("status"), int(query.get("after", 0))
    found = [item for item in ITEMS if status in (None, item["status"])]
    end = start + int(query["limit"])
    page = {"data": found[start:end], "total": len(found)}
    if end < len(found):
        link = f"after={end}&limit=7&f[a]=x+y%2fz,|&&flag" + (f"&status={status}" if status else "")
        given.add(link)
        page["next"] = f"http://127.0.0.1:{elsewhere.getsockname()[1]}/v2/items?{link}#top"

    return page


by = {"style": "cursor", "param": "after", "next": {"body": "next"}}
described = {
    "records": "data",
    "total": {"body": "total"},
    "paging": {"size": "limit", "max_size": 25, "by": by},
    "fields": {"status": {"type": "code", "filters": {"status": "equals"}}},
}

with socket.create_server(("127.0.0.1", 0)) as elsewhere, serving(answer) as (address, heard):
    run(f"{address}/items/?shop=7", described)
    assert not select.select([elsewhere], [], [], 0)[0], "a link's own port was reached"

sent = [urlsplit(request.target) for request in heard]
assert {url.path for url in sent} == {"/items/"}
assert given and {url.query for url in sent if not url.query.startswith("shop=7&")} == given, sent
