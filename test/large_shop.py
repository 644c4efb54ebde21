#!/usr/bin/env python3
"""Gives the built server years' worth of tests, kills it, and checks its figures against Python's."""
import random
import statistics
import tempfile
import time
import urllib.error
from concurrent.futures import ThreadPoolExecutor
from decimal import Decimal

from helpers.server import call, server
from helpers.shop import add_setup, equal_legs, exclude, report, save_part, steel

TESTS_PER_SETUP = [2000] + [30, 31] * 50


def fill_setup(seed, count):
    """Reports tests and excludes every tenth. Returns the setup's id and the differences that count."""
    dice = random.Random(seed)
    spec = steel(f"Die {seed}")
    setup_id = add_setup(spec)
    counted = []
    for _ in range(count):
        leg_a, leg_b = (Decimal(dice.randrange(510_000, 520_000)) / 10_000 for _ in range(2))
        difference = leg_a + leg_b - 100
        number = report(setup_id, spec, difference, leg_a, note="n" * 300)
        if number % 10 == 0:
            exclude(setup_id, number)
        else:
            counted.append(difference)
    return setup_id, counted


def check_summaries(expected):
    started = time.monotonic()
    summaries = {setup["id"]: setup["summary"] for setup in call("setups/list")}
    print(f"listing {len(summaries)} setups took {time.monotonic() - started:.3f} s")
    for setup_id, counted in expected.items():
        assert summaries[setup_id] == {
            "count": len(counted),
            "lowest": min(counted),
            "median": statistics.median(counted),
            "highest": max(counted),
        }


def check_largest_part(setup_id, counted):
    part_id = save_part(setup_id, equal_legs(20, 100_000), "Largest")
    assert call("parts/one", id=part_id)["cut"]["length"] == 2_000_000 - 19 * statistics.median(counted)


def check_new_coil(setup_id, counted):
    """Shifts the busiest setup, starts it afresh over and over, and ends at the shift."""
    spec, first = call("setups/one", id=setup_id)["spec"], TESTS_PER_SETUP[0] + 2
    for difference in [1] + [5] * 500:
        report(setup_id, spec, difference)
    setup = call("setups/one", id=setup_id)
    assert setup["shift"] == {"count": 500, "first_number": first, "median": 5}, setup["shift"]
    assert setup["summary"]["median"] == statistics.median(counted + [1] + [5] * 500)

    started = time.monotonic()
    for made, number in enumerate(range(first - 199, first + 1)):
        seen = {"tests": first + 499, "rulings": TESTS_PER_SETUP[0] // 10, "starts": made}
        call("starts/add", setup_id=setup_id, seen=seen, first_number=number, reason="r" * 300)
    print(f"200 starts took {time.monotonic() - started:.3f} s")
    assert len(call("starts/list", setup_id=setup_id)) == 200
    assert call("setups/one", id=setup_id)["summary"] == {"count": 500, "lowest": 5, "median": 5, "highest": 5}


def check_malformed_parts(setup_id):
    """The page can't send these, since they don't fit a Profile."""
    for legs, fold_count in [([], 0), ([50], 0), ([50] * 21, 20), ([50, 50], 0), ([50, -50], 1)]:
        try:
            save_part(setup_id, {"legs": legs, "folds": ["up"] * fold_count}, "Odd")
        except urllib.error.HTTPError as refusal:
            assert refusal.code == 400, refusal
        else:
            raise AssertionError(f"a part with legs {legs} was saved")


with tempfile.TemporaryDirectory() as data:
    with server(data), ThreadPoolExecutor(8) as pool:
        expected = dict(pool.map(fill_setup, range(len(TESTS_PER_SETUP)), TESTS_PER_SETUP))
    with server(data):
        busiest = next(iter(expected))
        assert len(call("strips/list", setup_id=busiest)) == TESTS_PER_SETUP[0]
        check_summaries(expected)
        check_largest_part(busiest, expected[busiest])
        check_malformed_parts(busiest)
        check_new_coil(busiest, expected.pop(busiest))
        check_summaries(expected)
