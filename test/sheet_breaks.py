#!/usr/bin/env python3
"""Prints parts whose answers or drawings come just where a sheet ends."""
from helpers.chromium import BOTTOM, tab_on_new_shop
from helpers.paper_checks import PAPERS, check_printout, print_sheets
from helpers.part_pages import copy_to_new_part, follow_links_to, open_cut_screen, open_part, type_legs
from helpers.pdf import squeezed
from helpers.server import call
from helpers.shop import USUAL_TESTS, add_setup, equal_legs, save_part, steel


def print_unsaved(tab, setup_id, leg_count, paper):
    open_cut_screen(tab, setup_id)
    type_legs(tab, [50] * leg_count)
    return check_printout(tab, PAPERS[paper], "Unsaved part", leg_count)


def check_answers(tab, setup_id):
    for count, paper, length, span in [
        (12, "Letter", "570.85", "570.30 – 571.62"),
        (11, "Letter", "523.50", "523.00 – 524.20"),
        (13, "A4", "618.20", "617.60 – 619.04"),
    ]:
        working = f"{' + '.join(['50.00'] * count)} − {count - 1} bends × 2.65"
        answer = f"Cut the flat to {length} mm Past bends suggest {span} mm {working} From the median of 5 tests"
        sheets = print_unsaved(tab, setup_id, count, paper)
        assert any(squeezed(answer) in sheet for sheet in sheets), sheets


def check_angle(tab, setup_id):
    sheets = print_unsaved(tab, setup_id, 2, "Letter")
    assert "97.35mm" in sheets[0], sheets
    for drawing in ["Once it's bent 50.00 50.00", "Bend lines, from leg 1's edge 1"]:
        assert any(squeezed(drawing) in sheet for sheet in sheets), sheets


def check_every_size(tab, setup_id):
    """These are printed one after another, with no reload, upright and sideways."""
    for count in range(2, 21):
        saved_name = f"Deck {count}"
        follow_links_to(tab, save_part(setup_id, equal_legs(count), saved_name), saved_name)
        for name in [saved_name, "Unsaved part"]:
            if name != saved_name:
                copy_to_new_part(tab)
            for width, height in PAPERS.values():
                for paper in [(width, height), (height, width)]:
                    tab.scroll_to(BOTTOM)
                    check_printout(tab, paper, name, count)


def check_largest_answer(tab):
    """It has the longest names, legs and reason for a start, and lower paper moves the break through it."""
    spec = {"metal": "W" * 60, "thickness": 1.5, "unit": "mm", "tooling": "W" * 100}
    setup_id = add_setup(spec, [2.5, 2.5001, 2.6002], note="W" * 300)
    call("starts/add", setup_id=setup_id, seen={"tests": 3, "rulings": 0, "starts": 0}, first_number=2, reason="W" * 300)
    open_part(tab, save_part(setup_id, equal_legs(20, 99_999.9999), "W" * 80))
    for name in ["W" * 80, "Unsaved part"]:
        if name == "Unsaved part":
            copy_to_new_part(tab)
        for pixels in range(780, 1130, 25):
            check_printout(tab, (8.27, pixels / 96), name, 20)


def check_narrow_paper(tab, setup_id):
    """One drawing goes below the other, as it does with wide margins or enlarged print."""
    open_part(tab, save_part(setup_id, equal_legs(3), "Narrow"))
    for pixels in range(700, 1100, 10):
        check_printout(tab, (6.3, pixels / 96), "Narrow", 3)


def check_two_full_sheets(tab):
    """The first ends just below the answer, and a long note fills up the second."""
    setup_id = add_setup(steel("V16 die"), [2.65], note="\n".join(["Wipe the die."] * 16))
    print_unsaved(tab, setup_id, 9, "A4")


def check_no_space_at_the_end(tab, setup_id):
    """Wherever the sheets break, it adds no space after the last line, which could spill onto a new sheet."""
    open_cut_screen(tab, setup_id)
    type_legs(tab, [50] * 6)
    tab.run("""document.styleSheets[0].insertRule('.printout::after { display: block; content: "End" }')""")
    for width in [6.3, 8.27, 11]:
        spaces = set()
        for pixels in range(600, 1130, 12):
            heights = {text: height for height, text in print_sheets(tab, (width, pixels / 96))[-1].runs}
            if "Bend5,up" in heights:
                spaces.add(heights["Bend5,up"] - heights["End"])
        assert max(spaces) - min(spaces) <= 1, f"the space at the end is any of {sorted(spaces)} pixels"


with tab_on_new_shop() as tab:
    tab.resize(1280, 650)
    steel_id = add_setup(steel(), USUAL_TESTS)
    check_answers(tab, steel_id)
    check_angle(tab, steel_id)
    check_every_size(tab, steel_id)
    check_largest_answer(tab)
    check_narrow_paper(tab, steel_id)
    check_two_full_sheets(tab)
    check_no_space_at_the_end(tab, steel_id)
