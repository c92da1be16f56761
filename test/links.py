#!/usr/bin/env python3
"""Checks where the built program sends a link's query, and that it arrives byte for byte."""
import json
import os
import select
import socket
import subprocess
import threading
from http.server import BaseHTTPRequestHandler, HTTPServer
from pathlib import Path
from urllib.parse import parse_qsl, urlsplit

ITEMS = [{"id": i, "status": ["new", "used", "sold"][i % 3]} for i in range(1, 61)]
heard, given = [], set()


class Handler(BaseHTTPRequestHandler):
    def do_GET(self):
        heard.append(urlsplit(self.path))
        query = dict(parse_qsl(heard[-1].query))
        status, start = query.get("status"), int(query.get("after", 0))
        found = [item for item in ITEMS if status in (None, item["status"])]
        end = start + int(query["limit"])
        page = {"data": found[start:end], "total": len(found)}
        if end < len(found):
            link = f"after={end}&limit=7&f[a]=x+y%2fz,|&&flag" + (f"&status={status}" if status else "")
            given.add(link)
            page["next"] = f"http://127.0.0.1:{elsewhere.getsockname()[1]}/v2/items?{link}#top"

        body = json.dumps(page).encode()
        self.send_response(200)
        self.send_header("Content-Length", str(len(body)))
        self.end_headers()
        self.wfile.write(body)

    def log_message(self, *_):
        pass


by = {"style": "cursor", "param": "after", "next": {"body": "next"}}
described = {
    "records": "data",
    "total": {"body": "total"},
    "paging": {"size": "limit", "max_size": 25, "by": by},
    "fields": {"status": {"type": "code", "filters": {"status": "equals"}}},
}
Path("links.json").write_text(json.dumps(described))

with socket.create_server(("127.0.0.1", 0)) as elsewhere:
    with HTTPServer(("127.0.0.1", 0), Handler) as server:
        threading.Thread(target=server.serve_forever, daemon=True).start()
        address = f"http://127.0.0.1:{server.server_port}/items/?shop=7"
        command = [os.environ["PROGRAM"], address, "links.json"]
        done = subprocess.run(command, capture_output=True, timeout=120)
        server.shutdown()

    assert not select.select([elsewhere], [], [], 0)[0], "a link's own port was reached"

assert (done.returncode, done.stderr) == (0, b""), done
assert {request.path for request in heard} == {"/items/"}
assert given and {r.query for r in heard if not r.query.startswith("shop=7&")} == given, heard
