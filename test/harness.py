"""Serves a fake service on this machine, and runs the built program, for the scripts beside it."""
import json
import os
import subprocess
import sys
import tempfile
import threading
from collections import namedtuple
from contextlib import contextmanager
from http.server import BaseHTTPRequestHandler, HTTPServer
from pathlib import Path
from urllib.parse import urlsplit

DEMO = Path(__file__).resolve().parent.parent / "demo"
sys.path.insert(0, str(DEMO))
import shop as demo_shop

TIMEOUT_SECONDS = 300

# `target` is the path and the query, just as they were sent.
Request = namedtuple("Request", "target headers")
Run = namedtuple("Run", "report peak_bytes")


def demo_description():
    return json.loads((DEMO / "shop.json").read_text())


@contextmanager
def running(server):
    """Yields the server's address, with no path."""
    with server:
        threading.Thread(target=server.serve_forever, daemon=True).start()
        try:
            yield f"http://127.0.0.1:{server.server_port}"
        finally:
            server.shutdown()


@contextmanager
def serving(answer):
    """Answers each request with `answer(query)`, as JSON. Yields its address and the requests."""
    heard = []

    class Handler(BaseHTTPRequestHandler):
        def do_GET(self):
            heard.append(Request(self.path, self.headers))
            body = json.dumps(answer(urlsplit(self.path).query)).encode()
            self.send_response(200)
            self.send_header("Content-Length", str(len(body)))
            self.end_headers()
            self.wfile.write(body)

        def log_message(self, *_):
            pass

    with running(HTTPServer(("127.0.0.1", 0), Handler)) as address:
        yield address, heard


def run(url, described, *options, exit_code=0, variables=None):
    """The program has to exit with `exit_code`, and to print nothing to standard error."""
    Path("described.json").write_text(json.dumps(described))
    command = [os.environ["PROGRAM"], url, "described.json", *options]
    environment = {**os.environ, **(variables or {})}
    with tempfile.TemporaryFile() as errors:
        with subprocess.Popen(
            command, env=environment, stdout=subprocess.PIPE, stderr=errors, encoding="utf-8"
        ) as program:
            watchdog = threading.Timer(TIMEOUT_SECONDS, program.kill)
            watchdog.start()
            report = program.stdout.read()
            watchdog.cancel()

            # Only wait4 tells one child's peak memory.
            _, status, usage = os.wait4(program.pid, 0)

        errors.seek(0)
        ending = (os.waitstatus_to_exitcode(status), errors.read())

    assert ending == (exit_code, b""), (ending, report)
    return Run(report, usage.ru_maxrss * (1 if sys.platform == "darwin" else 1024))


def measure(answer, described, *options):
    """Returns a run that passes against `answer`, and the target of each of its requests."""
    with serving(answer) as (address, heard):
        return run(f"{address}/products", described, *options), [one.target for one in heard]
