#!/usr/bin/env python3
"""Runs test/long_flood.py's last check an hour into a flood. After `stet build`, run:

    PYTHONPATH=test PROGRAM=tmp/main PORT=8090 DATA=$(mktemp -d) kit/bin/with-database slow/hour_of_flood.py
"""
from harness import servers
from long_flood import check_chatter

with servers(1):
    check_chatter("An hour", 3600)
