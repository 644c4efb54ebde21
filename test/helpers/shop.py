"""Sample setups and parts, and the calls that add them to the shop."""
from .server import call

# What each test took, in millimeters. Their median is 2.65.
USUAL_TESTS = [2.62, 2.70, 2.58, 2.65, 2.66]

HAT = {"legs": [20, 30, 50, 30, 20], "folds": ["up", "down", "down", "up"]}


def steel(tooling="V12 die"):
    return {"metal": "Steel", "thickness": 1.5, "unit": "mm", "tooling": tooling}


def equal_legs(count, length=50):
    return {"legs": [length] * count, "folds": ["up"] * (count - 1)}


def add_setup(spec, differences=(), note=""):
    """Lists a setup, and reports a test for each difference. Returns the setup's id."""
    setup_id = call("setups/add", details={"spec": spec, "note": note})
    for difference in differences:
        report(setup_id, spec, difference)
    return setup_id


def report(setup_id, spec, difference, leg_a=50, note=""):
    """Reports a strip of 100 mm whose bend took `difference`. Returns the test's number."""
    measured = {"flat": 100, "leg_a": leg_a, "leg_b": round(100 + difference - leg_a, 4), "note": note}
    return call("strips/report", setup_id=setup_id, seen=spec, measured=measured)


def exclude(setup_id, number):
    """The test must have had no ruling yet."""
    call("strips/rule_on", setup_id=setup_id, number=number, seen_rulings=0, verdict="exclude", reason="")


def save_part(setup_id, profile, name):
    """Returns the part's id."""
    return call("parts/save", setup_id=setup_id, profile=profile, name=name)
