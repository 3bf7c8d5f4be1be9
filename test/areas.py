#!/usr/bin/env python3
# Runs the built program, $PROGRAM, on the most areas that an address may have, and on replies that
# name nearly as many as can fit.
import json
import os
import pathlib
import subprocess
import sys

sys.path.insert(0, str(pathlib.Path(__file__).resolve().parent.parent / "demo"))
import services


def rulebook(authority, within=[]):
    calendar = {"from": "2027-01-01", "through": "2027-12-31", "weekend": [], "holidays": []}
    rules = [{"id": f"{authority}/poster", "title": "Poster", "source": "Act", "due": {"from": "start"}}]
    return {"authority": authority, "name": authority, "within": within, "calendar": calendar, "rules": rules}


def run(named, local_books):
    job = json.dumps({"address": "Here", "start_date": "2027-03-01"})
    with services.serving({"Here": named}, [rulebook("national")] + local_books) as environment:
        return subprocess.run([os.environ["PROGRAM"], "-"], input=job, env=environment, text=True, capture_output=True, timeout=60)


areas = [f"area-{number}" for number in range(1_000_000)]

most = areas[:100]
result = run(most * 10_000, [rulebook(area, within=most) for area in most])
assert result.returncode == 0 and result.stdout.count("\n[ ] ") == 101, result.stderr

for result in [run(areas, []), run(areas[:1], [rulebook(areas[0], within=areas)])]:
    assert (result.returncode, result.stdout) == (3, "") and "more than 100 areas" in result.stderr, result.stderr
