#!/usr/bin/env python3
"""Checks what is printed for a part, and what isn't, apart from where the sheets break."""
import re

from helpers.chromium import tab_on_new_shop
from helpers.paper_checks import PAPERS, bend_lines, check_feet, print_sheets
from helpers.part_pages import FOOT, open_part
from helpers.shop import USUAL_TESTS, add_setup, save_part, steel

DECK = {"legs": [12, 25, 40, 25] * 4 + [12, 25, 40, 300], "folds": ["up"] * 19}


def check_deck(tab, setup_id):
    open_part(tab, save_part(setup_id, DECK, "Deck 7"))
    tab.run("skipped = 150 * 60_000")
    for paper in PAPERS:
        sheets = print_sheets(tab, PAPERS[paper])
        lines = bend_lines(sheets)
        assert [int(number) for number, _ in lines] == list(range(1, 20)), sheets
        assert (lines[0][1], lines[-1][1]) == ("10.68", "435.98") and "734.65mm" in sheets[0], sheets
        assert len(sheets) > 1 and all("Deck7" in sheet for sheet in sheets), sheets
        assert "Mar1,2027,11:30AM" in sheets[0], sheets


def check_under_a_dialog(tab):
    """A dialog that's printed blanks out the page behind it, feet and all."""
    tab.press("Remove")
    tab.wait_for("document.querySelector('dialog[open]')")
    check_feet(print_sheets(tab, PAPERS["A4"]), "Deck 7")
    tab.press("Cancel")


def check_print_button(tab):
    """A browser may print before `print()` returns, which leaves the page no turn to redraw."""
    tab.run(f"window.print = () => {{ dispatchEvent(new Event('beforeprint')); window.printed = {FOOT} }}")
    tab.run("skipped = 180 * 60_000")
    tab.press("Print")
    tab.wait_for("window.printed")
    assert tab.run("printed").endswith("Mar 1, 2027, 12:00 PM"), tab.run("printed")


def check_other_tooling(tab, setup_id):
    """The screen has a row for each of many other dies, and the sheets are as they were without them."""
    part_id = save_part(setup_id, DECK, "Deck 8")
    open_part(tab, part_id)
    without = [re.sub(r"Printed.*?AM", "", sheet) for sheet in print_sheets(tab, PAPERS["A4"])]
    for size in range(300, 100, -1):
        add_setup(steel(f"V{size} die"), USUAL_TESTS)
    tab.wait_for("document.querySelectorAll('.other-tooling tbody tr').length == 200")
    tab.wait_for("[...document.querySelectorAll('.other-tooling tbody tr')].every(it => it.innerText.includes('734.65 mm'))")
    assert [re.sub(r"Printed.*?AM", "", sheet) for sheet in print_sheets(tab, PAPERS["A4"])] == without


with tab_on_new_shop() as tab:
    steel_id = add_setup(steel(), USUAL_TESTS)
    check_deck(tab, steel_id)
    check_under_a_dialog(tab)
    check_print_button(tab)
    check_other_tooling(tab, steel_id)
