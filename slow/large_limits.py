#!/usr/bin/env python3
"""Takes test/'s checks of the built program, $PROGRAM, to larger limits. It needs some minutes."""
import pathlib
import sys

sys.path.insert(0, str(pathlib.Path(__file__).resolve().parent.parent / "test"))

from ladder import check_long_ladder, check_threads
from planted import check_planted
from reference import check_every_edge

for shoe_size in ("42", "9.5"):
    check_every_edge(shoe_size, limit=9)

check_planted(limit=9, count=500, places=11)
check_planted(limit=10, count=60, places=13)
check_planted(limit=11, count=15, places=15)

for shoe_size in ("42", "9.5", "270"):
    check_long_ladder(shoe_size, limit=11)

check_threads("38.5", limit=11)
