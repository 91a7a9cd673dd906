#!/bin/sh
# Checks that hard layouts open within their time limits. Those are for an optimized build, and a
# .stet script gets a development one, which takes three times as long.
set -e
stet build bench/opening.stet -o tmp/opening
tmp/opening
