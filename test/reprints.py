#!/usr/bin/env python3
"""Prints again and again from a tab that's scrolled, and isn't reloaded, as one that's open all day is."""
import tempfile

from built_server import add_steel, call, report, server
from chromium_tab import PAPERS, signed_in_tab
from printouts import check_feet

HAT = {"legs": [20, 30, 50, 30, 20], "folds": ["up", "down", "down", "up"]}


def check_after_a_new_test(tab, setup_id, hat_id):
    tab.open_part(hat_id)
    tab.scroll_to(100)
    first = tab.print(PAPERS["A4"])
    assert tab.run("scrollY") == 100
    report(setup_id, 52.70)
    tab.wait_for("document.querySelector('.length').textContent.includes('139.38')")
    second = tab.print(PAPERS["A4"])
    assert tab.run("scrollY") == 100
    assert "139.40mm" in first[0] and "139.38mm" in second[0], (first, second)
    check_feet(first + second, "Hat 114")


with tempfile.TemporaryDirectory(ignore_cleanup_errors=True) as folder:
    with server(f"{folder}/data"), signed_in_tab(f"{folder}/profile") as tab:
        tab.resize(1280, 650)
        steel_id = add_steel()
        hat_id = call("parts/save", setup_id=steel_id, profile=HAT, name="Hat 114")
        check_after_a_new_test(tab, steel_id, hat_id)
