#!/usr/bin/env python3
"""Downloads a folder whose list of names is longer than any one connection lasts."""
import os

from helpers import read_files, rng, serving, write_files
from relay import Relay

articles = {f"s{n // 100:03}/article-{n:05}": rng.randbytes(200) for n in range(20_000)}
write_files("articles", articles)
os.mkdir("empty")
with serving("articles"):
    relay = Relay(*[300_000] * 100)
    report = relay.expect_repair(relay.start_repair("--folder", "empty", "--retries", "3"), [1] * 15)
    assert read_files("empty") == articles
    assert (report["blocks replaced"], report["files added"]) == (20_000, 20_000)
    assert report["bytes received"] <= 5_200_000
