#!/usr/bin/env python3
"""Checks that the server won't start without the developer's token, or with one that could be guessed."""
import os
import subprocess

others = {name: value for name, value in os.environ.items() if name != "ADMIN_TOKEN"}
for settings in others, dict(others, ADMIN_TOKEN="x" * 15):
    server = subprocess.run([os.environ["PROGRAM"]], env=settings, capture_output=True, text=True, timeout=60)
    assert server.returncode == 2 and "ADMIN_TOKEN" in server.stderr, server
