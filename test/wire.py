#!/usr/bin/env python3
"""Checks the built program's credentials and pace, as a real server sees them."""
import json
import os
import subprocess
import threading
import time
from http.server import BaseHTTPRequestHandler, HTTPServer
from pathlib import Path

RATE = 2
heard = []


class Handler(BaseHTTPRequestHandler):
    def do_GET(self):
        heard.append((self.path, self.headers["authorization"], self.headers["x-api-key"]))
        body = json.dumps([{"id": 1}, {"id": 2}]).encode()
        self.send_response(200)
        self.send_header("Content-Length", str(len(body)))
        self.end_headers()
        self.wfile.write(body)

    def log_message(self, *_):
        pass


fields = {"id": {"type": "number", "ascending": "sort=id"}}
Path("ids.json").write_text(json.dumps({"fields": fields}))
environment = {**os.environ, "FILTERS_TOKEN": "made-up-token", "FILTERS_API_KEY": "made-up-key"}

with HTTPServer(("127.0.0.1", 0), Handler) as server:
    threading.Thread(target=server.serve_forever, daemon=True).start()
    address = f"http://127.0.0.1:{server.server_port}/items?shop=7"
    command = [os.environ["PROGRAM"], address, "ids.json", "--random", "0", "--rate", str(RATE)]
    start = time.monotonic()
    done = subprocess.run(command, env=environment, capture_output=True, timeout=120)
    seconds = time.monotonic() - start
    server.shutdown()

assert (done.returncode, done.stderr) == (0, b""), done
paths = ["/items?shop=7", "/items?shop=7&sort=id"]
assert set(heard) == {(path, "Bearer made-up-token", "made-up-key") for path in paths}, heard

# A slow machine can only make this longer.
assert seconds >= (len(heard) - 1) // RATE >= 2, (seconds, heard)
