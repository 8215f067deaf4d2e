"""A stand-in for a terrain converter, to try peak on: terrain.py FILE [SECONDS]

It reads FILE for three seconds with 40 MiB of tiles in memory. Six tenths of the way through, it
builds a 400 MiB mesh, and holds that for SECONDS (1 by default).
"""
import os
import sys
import time

path = sys.argv[1]
hold_seconds = float(sys.argv[2]) if len(sys.argv) > 2 else 1
tiles = b"t" * (40 << 20)
with open(path, "rb", buffering=0) as survey:
    for percent in range(100):
        survey.read(os.path.getsize(path) // 100)
        time.sleep(0.03)
        if percent == 59:
            mesh = b"m" * (400 << 20)
            time.sleep(hold_seconds)
            del mesh
