"""Runs the built program against a service, for the scripts that measure it."""
import os
import subprocess
import sys
import threading
from http.server import BaseHTTPRequestHandler, HTTPServer
from urllib.parse import urlsplit


def run(answer, description, *options):
    """Returns the report of a run that passes, the paths that it asked for, and its peak bytes."""
    heard = []

    class Handler(BaseHTTPRequestHandler):
        def do_GET(self):
            heard.append(self.path)
            body = answer(urlsplit(self.path).query)
            self.send_response(200)
            self.send_header("Content-Length", str(len(body)))
            self.end_headers()
            self.wfile.write(body)

        def log_message(self, *_):
            pass

    with HTTPServer(("127.0.0.1", 0), Handler) as server:
        threading.Thread(target=server.serve_forever, daemon=True).start()
        address = f"http://127.0.0.1:{server.server_port}/products"
        command = [os.environ["PROGRAM"], address, description, *options]
        with subprocess.Popen(command, stdout=subprocess.PIPE, encoding="utf-8") as program:
            report = program.stdout.read()
            _, status, usage = os.wait4(program.pid, 0)
        server.shutdown()

    assert status == 0, report
    return report, heard, usage.ru_maxrss * (1 if sys.platform == "darwin" else 1024)
