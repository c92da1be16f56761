#!/usr/bin/env python3
"""Checks the built program's credentials and pace, as a real server sees them."""
import sys
import time

sys.dont_write_bytecode = True
from harness import run, serving

RATE = 2
described = {"fields": {"id": {"type": "number", "ascending": "sort=id"}}}
secrets = {"FILTERS_TOKEN": "made-up-token", "FILTERS_API_KEY": "made-up-key"}

with serving(lambda _: [{"id": 1}, {"id": 2}]) as (address, heard):
    options = ["--random", "0", "--rate", str(RATE)]
    start = time.monotonic()
    run(f"{address}/items?shop=7", described, *options, variables=secrets)
    seconds = time.monotonic() - start

sent = {(target, headers["authorization"], headers["x-api-key"]) for target, headers in heard}
targets = ["/items?shop=7", "/items?shop=7&sort=id"]
assert sent == {(target, "Bearer made-up-token", "made-up-key") for target in targets}, sent

# A slow machine can only make this longer.
assert seconds >= (len(heard) - 1) // RATE >= 2, (seconds, heard)
