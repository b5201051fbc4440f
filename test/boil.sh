#!/bin/sh
# Watches the running page's pot through a boil at every camp, on the bench.
exec sh test/bench.sh boil
