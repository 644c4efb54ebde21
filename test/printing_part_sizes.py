#!/usr/bin/env python3
"""Checks the breaks between sheets on A4 and Letter, moving them by the size of the part."""
from helpers.chromium import BOTTOM, tab_on_new_shop
from helpers.paper_checks import PAPERS, bend_lines, check_feet, check_printout, print_sheets
from helpers.part_pages import UNSAVED, copy_to_new_part, open_cut_screen, open_part, show_every_size, type_legs
from helpers.pdf import squeezed
from helpers.shop import USUAL_TESTS, add_setup, equal_legs, save_part, steel


def print_unsaved(tab, setup_id, leg_count, paper):
    open_cut_screen(tab, setup_id)
    type_legs(tab, [50] * leg_count)
    return check_printout(tab, PAPERS[paper], UNSAVED, leg_count)


def check_full_sheets(tab, setup_id):
    """These parts just fill a sheet."""
    open_part(tab, save_part(setup_id, equal_legs(11), "Deck 11"))
    for paper in PAPERS:
        sheets = print_sheets(tab, PAPERS[paper])
        check_feet(sheets, "Deck 11")
        assert "523.50mm" in sheets[0] and len(bend_lines(sheets)) == 10, sheets

    open_part(tab, save_part(setup_id, equal_legs(2), "Angle"))
    copy_to_new_part(tab)
    sheets = print_sheets(tab, PAPERS["A4"])
    check_feet(sheets, UNSAVED)
    assert "97.35mm" in sheets[0], sheets


def check_two_full_sheets(tab):
    """The first ends just below the answer, and a long note fills up the second."""
    setup_id = add_setup(steel("V16 die"), [2.65], note="\n".join(["Wipe the die."] * 16))
    print_unsaved(tab, setup_id, 9, "A4")


def check_answers(tab, setup_id):
    for count, paper, length, span in [
        (12, "Letter", "570.85", "570.30 – 571.62"),
        (11, "Letter", "523.50", "523.00 – 524.20"),
        (13, "A4", "618.20", "617.60 – 619.04"),
    ]:
        working = f"{' + '.join(['50.00'] * count)} − {count - 1} bends × 2.65"
        answer = f"Cut the flat to {length} mm Past bends suggest {span} mm {working} From the median of 5 tests"
        sheets = print_unsaved(tab, setup_id, count, paper)
        assert any(squeezed(answer) in sheet for sheet in sheets), sheets


def check_angle(tab, setup_id):
    sheets = print_unsaved(tab, setup_id, 2, "Letter")
    assert "97.35mm" in sheets[0], sheets
    for drawing in ["Once it's bent 50.00 50.00", "Bend lines, from leg 1's edge 1"]:
        assert any(squeezed(drawing) in sheet for sheet in sheets), sheets


def check_upright_and_sideways(tab, setup_id):
    """These are printed one after another, from the bottom of the screen."""
    for name, count in show_every_size(tab, setup_id, lambda count: f"Tray {count}", reloads=False):
        for width, height in PAPERS.values():
            for paper in [(width, height), (height, width)]:
                tab.scroll_to(BOTTOM)
                check_printout(tab, paper, name, count)


def check_names_and_times(tab, setup_id):
    """Wherever the sheets break, each one says what it's of and when, and no bend line is lost."""
    for name, count in show_every_size(tab, setup_id, lambda count: f"Part {count}".ljust(80 if count % 2 else 0, "W")):
        for minute, paper in enumerate(PAPERS.values(), start=10):
            tab.run(f"skipped = {minute} * 60_000")
            sheets = print_sheets(tab, paper)
            assert all(squeezed(f"{name} Printed Mar 1, 2027, 9:{minute} AM") in sheet for sheet in sheets), sheets
            assert len(bend_lines(sheets)) == count - 1 and "Bend" in sheets[-1], sheets
            assert name == UNSAVED or "Cuttheflatto" in sheets[0], sheets


with tab_on_new_shop() as tab:
    tab.resize(1280, 650)
    steel_id = add_setup(steel(), USUAL_TESTS)
    check_full_sheets(tab, steel_id)
    check_two_full_sheets(tab)
    check_answers(tab, steel_id)
    check_angle(tab, steel_id)
    check_upright_and_sideways(tab, steel_id)
    check_names_and_times(tab, steel_id)
