#!/usr/bin/env python3
# Runs the built program, $PROGRAM, on the most areas that an address may have, and on replies that
# name nearly as many as can fit.
from harness import expect_refusal, run


def rulebook(authority, within=[]):
    calendar = {"from": "2027-01-01", "through": "2027-12-31", "weekend": [], "holidays": []}
    rules = [{"id": f"{authority}/poster", "title": "Poster", "source": "Act", "due": {"from": "start"}}]
    return {"authority": authority, "name": authority, "within": within, "calendar": calendar, "rules": rules}


def run_in(named, local_books):
    job = {"address": "Here", "start_date": "2027-03-01"}
    return run(job, books=[rulebook("national")] + local_books, addresses={"Here": named})


areas = [f"area-{number}" for number in range(1_000_000)]

most = areas[:100]
result = run_in(most * 10_000, [rulebook(area, within=most) for area in most])
assert result.returncode == 0 and result.stdout.count("\n[ ] ") == 101, result.stderr

for result in [run_in(areas, []), run_in(areas[:1], [rulebook(areas[0], within=areas)])]:
    expect_refusal(result, 3, "more than 100 areas")
