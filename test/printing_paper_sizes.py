#!/usr/bin/env python3
"""Checks the breaks between sheets, moving them by the size of the paper."""
from helpers.chromium import tab_on_new_shop
from helpers.paper_checks import check_printout, print_sheets
from helpers.part_pages import UNSAVED, copy_to_new_part, open_cut_screen, open_part, outage, type_legs
from helpers.server import call
from helpers.shop import USUAL_TESTS, add_setup, equal_legs, save_part, steel


def check_every_break(tab, setup_id):
    """A change in the paper's height moves the breaks, as any change in what's printed would."""
    for count in [3, 20]:
        open_part(tab, save_part(setup_id, equal_legs(count), f"Deck of {count}"))
        for pixels in range(600, 1000, 8):
            check_printout(tab, (8.27, pixels / 96), f"Deck of {count}", count)
        copy_to_new_part(tab)
        with outage(tab):
            for pixels in range(600, 1000, 8):
                check_printout(tab, (8.27, pixels / 96), UNSAVED, count, is_stale=True)


def check_largest_answer(tab):
    """It has the longest names, legs and reason for a start, and lower paper moves the break through it."""
    spec = {"metal": "W" * 60, "thickness": 1.5, "unit": "mm", "tooling": "W" * 100}
    setup_id = add_setup(spec, [2.5, 2.5001, 2.6002], note="W" * 300)
    call("starts/add", setup_id=setup_id, seen={"tests": 3, "rulings": 0, "starts": 0}, first_number=2, reason="W" * 300)
    open_part(tab, save_part(setup_id, equal_legs(20, 99_999.9999), "W" * 80))
    for name in ["W" * 80, UNSAVED]:
        if name == UNSAVED:
            copy_to_new_part(tab)
        for pixels in range(780, 1130, 25):
            check_printout(tab, (8.27, pixels / 96), name, 20)


def check_narrow_paper(tab, setup_id):
    """One drawing goes below the other, as it does with wide margins or enlarged print."""
    open_part(tab, save_part(setup_id, equal_legs(3), "Narrow"))
    for pixels in range(700, 1100, 10):
        check_printout(tab, (6.3, pixels / 96), "Narrow", 3)


def check_no_space_at_the_end(tab, setup_id):
    """Wherever the sheets break, it adds no space after the last line, which could spill onto a new sheet."""
    open_cut_screen(tab, setup_id)
    type_legs(tab, [50] * 6)
    tab.run("""document.styleSheets[0].insertRule('.printout::after { display: block; content: "End" }')""")
    for width in [6.3, 8.27, 11]:
        spaces = set()
        for pixels in range(600, 1130, 12):
            heights = {text: height for height, text in print_sheets(tab, (width, pixels / 96))[-1].runs}
            if "Bend5,up" in heights:
                spaces.add(heights["Bend5,up"] - heights["End"])
        assert max(spaces) - min(spaces) <= 1, f"the space at the end is any of {sorted(spaces)} pixels"


with tab_on_new_shop() as tab:
    tab.resize(1280, 650)
    steel_id = add_setup(steel(), USUAL_TESTS)
    check_every_break(tab, steel_id)
    check_largest_answer(tab)
    check_narrow_paper(tab, steel_id)
    check_no_space_at_the_end(tab, steel_id)
