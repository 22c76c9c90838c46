#!/bin/sh
# The cases of test/slow_links.py that take minutes. Run this from the project's top.
set -e
stet build
PROGRAM=tmp/main PORT=${PORT:-9100} test/slow_links.py --long
