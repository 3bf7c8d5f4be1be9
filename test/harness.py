"""What the scripts here share. It runs the built program, $PROGRAM, against the demo's services."""
import copy
import json
import os
import pathlib
import subprocess
import sys

DEMO = pathlib.Path(__file__).resolve().parent.parent / "demo"
sys.path.insert(0, str(DEMO))
import services

BAKERY = json.loads((DEMO / "bakery.json").read_text())

BORN, EARLY = "national/birth-date", "millbrook/early-shifts"
HOURS, PAYDAY = "national/weekly-hours", "national/first-payday"
REGISTER = "national/register"

# Rules that the demo doesn't have. Each has no condition, and is due on the start date.
LOG = {"id": "national/log", "title": "Keep a log", "source": "Act", "due": {"from": "start"}}
PERMIT = {"id": "millbrook/permit", "title": "Get a permit", "source": "Bylaw", "due": {"from": "start"}}
IF_EARLY = {"when": {"answer": [EARLY, "yes"]}}


def due(event, **offset):
    """A rule's deadline, as in `LOG | due("start", days=30)`."""
    return {"due": {"from": event, "plus": offset}}


def bakery(answers={}, **fields):
    """The demo's job, with more answers, and with any other fields replaced."""
    return BAKERY | {"answers": BAKERY["answers"] | answers} | fields


def demo_books(*rules):
    """The demo's rulebooks, with these rules added in place of any that have the same ids."""
    books, ids = copy.deepcopy(services.RULEBOOKS), {rule["id"] for rule in rules}
    for book in books:
        kept = [rule for rule in book["rules"] if rule["id"] not in ids]
        book["rules"] = kept + [rule for rule in rules if rule["id"].startswith(f"{book['authority']}/")]
    return books


def demo_rule(id):
    return next(rule for book in services.RULEBOOKS for rule in book["rules"] if rule["id"] == id)


def run(job, today=None, through=None, books=services.RULEBOOKS, addresses=services.ADDRESSES, timeout=60):
    command = [os.environ["PROGRAM"], "-"]
    command += ["--today", str(today)] if today else []
    command += ["--through", str(through)] if through else []
    with services.serving(addresses, books) as environment:
        return subprocess.run(command, input=json.dumps(job), env=environment, text=True, capture_output=True, timeout=timeout)


def page_of(*arguments, **options):
    """What `run` prints, when it has to succeed."""
    result = run(*arguments, **options)
    assert result.returncode == 0, result.stderr
    return result.stdout


def expect_refusal(result, exit_code, *phrases):
    assert (result.returncode, result.stdout) == (exit_code, ""), result
    assert all(phrase in result.stderr for phrase in phrases), result.stderr


def headlines(page):
    """The first line of each entry on the checklist."""
    return [line for line in page.splitlines() if line.startswith("[")]
