#!/usr/bin/env python3
"""Prints parts whose answers or drawings come just where a sheet ends."""
import tempfile

from built_server import add_steel, server
from chromium_tab import PAPERS, signed_in_tab, squeezed
from printouts import check_printout, open_cut_screen, type_legs


def print_unsaved(tab, setup_id, leg_count, paper):
    open_cut_screen(tab, setup_id)
    type_legs(tab, [50] * leg_count)
    return check_printout(tab, PAPERS[paper], "Unsaved part", leg_count)


def check_answers(tab, setup_id):
    for count, paper, length, span in [
        (12, "Letter", "570.85", "570.30 – 571.62"),
        (11, "Letter", "523.50", "523.00 – 524.20"),
        (13, "A4", "618.20", "617.60 – 619.04"),
    ]:
        working = f"{' + '.join(['50.00'] * count)} − {count - 1} bends × 2.65"
        answer = f"Cut the flat to {length} mm Past bends suggest {span} mm {working} From the median of 5 tests"
        sheets = print_unsaved(tab, setup_id, count, paper)
        assert any(squeezed(answer) in sheet for sheet in sheets), sheets


def check_angle(tab, setup_id):
    sheets = print_unsaved(tab, setup_id, 2, "Letter")
    assert "97.35mm" in sheets[0], sheets
    for drawing in ["Once it's bent 50.00 50.00", "Bend lines, from leg 1's edge 1"]:
        assert any(squeezed(drawing) in sheet for sheet in sheets), sheets


with tempfile.TemporaryDirectory(ignore_cleanup_errors=True) as folder:
    with server(f"{folder}/data"), signed_in_tab(f"{folder}/profile") as tab:
        tab.resize(1280, 650)
        steel_id = add_steel()
        check_answers(tab, steel_id)
        check_angle(tab, steel_id)
