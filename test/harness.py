"""What the scripts here share. It has no #! line, so it isn't run as a test itself."""
import os
import pathlib
import sys
import time

sys.path.insert(0, str(pathlib.Path(__file__).resolve().parent.parent / "demo"))
import suppliers

TRIP = "Lisbon --check-in 2035-06-10 --check-out 2035-06-13".split()


def search(changes, lists, *options):
    """Runs the built program against the pretend suppliers. Returns its result and the seconds it took."""
    command = [os.environ["PROGRAM"], *TRIP, *options]
    start = time.monotonic()
    result = suppliers.run(command, changes, lists, int(os.environ["PORT"]), capture_output=True, text=True)
    return result, time.monotonic() - start


def excerpt(result):
    """What to show when an assertion fails."""
    return result.stdout[:500] + result.stderr
