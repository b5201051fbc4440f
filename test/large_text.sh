#!/bin/sh
# Lays the page out with larger text, on the bench.
exec sh test/bench.sh large_text
