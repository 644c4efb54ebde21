#!/usr/bin/env python3
"""Checks that scrolling and earlier printouts make no difference, in a tab that's open all day."""
import random
from contextlib import nullcontext

from helpers.chromium import BOTTOM, tab_on_new_shop
from helpers.paper_checks import FOOT_ROOM, PAPERS, check_feet, check_printout, print_sheets
from helpers.part_pages import FOOT, UNSAVED, copy_to_new_part, follow_links_to, open_cut_screen, open_part, outage
from helpers.part_pages import type_leg, type_legs
from helpers.shop import HAT, USUAL_TESTS, add_setup, equal_legs, report, save_part, steel


def print_at(tab, top, name, leg_count, left=0, paper="A4", is_stale=False, by_button=False):
    """Scrolls and prints. The printout has to be whole, and the screen has to stay where it was."""
    tab.scroll_to(top, left)
    place = tab.run("[scrollX, scrollY]")
    if by_button:
        # With no window there's no dialog for printing, so the script prints when the page asks.
        tab.run("window.isAsked = false; window.print = () => window.isAsked = true")
        tab.press("Print")
        tab.wait_for("isAsked")
    sheets = check_printout(tab, PAPERS[paper], name, leg_count, is_stale)
    place_after = tab.run("new Promise(requestAnimationFrame).then(() => [scrollX, scrollY])")
    assert place_after == place, f"printing moved the screen from {place} to {place_after}"
    return sheets


def check_each_depth(tab, hat_id):
    for width in [390, 1280]:
        tab.resize(width, 650)
        open_part(tab, hat_id)
        assert "139.40mm" in print_at(tab, 0, "Hat 114", 5)[0]
        assert "139.40mm" in print_at(tab, 40, "Hat 114", 5, by_button=True)[0]
        for top in [0, 10, 20, 30, 100, BOTTOM]:
            assert "139.40mm" in print_at(tab, top, "Hat 114", 5)[0]


def check_while_print_waits(tab, hat_id):
    """With a window, all of the printing is over before `print()` returns."""
    open_part(tab, hat_id)
    tab.scroll_to(40)
    tab.run("""window.print = () => {
      dispatchEvent(new Event('beforeprint'))
      scrollTo(0, 0)
      dispatchEvent(new Event('afterprint'))
      window.isPrinted = true
    }""")
    tab.press("Print")
    tab.wait_for("window.isPrinted && scrollY == 40")


def check_another_part(tab, setup_id, hat_id):
    deck_id = save_part(setup_id, equal_legs(20), "Deck 20")
    open_part(tab, hat_id)
    print_at(tab, 0, "Hat 114", 5)
    follow_links_to(tab, deck_id, "Deck 20")
    for _ in range(2):
        assert "949.65mm" in print_at(tab, BOTTOM, "Deck 20", 20)[0]


def check_changed_legs(tab, setup_id):
    open_cut_screen(tab, setup_id)
    type_legs(tab, HAT["legs"])
    assert "139.40mm" in "".join(print_at(tab, 100, UNSAVED, 5))
    type_leg(tab, 1, 25)
    assert "144.40mm" in "".join(print_at(tab, 100, UNSAVED, 5))


def check_in_an_outage(tab, setup_id):
    open_cut_screen(tab, setup_id)
    type_legs(tab, [50] * 16)
    print_at(tab, 0, UNSAVED, 16)
    with outage(tab):
        for top in [30, 100, BOTTOM]:
            assert "760.25mm" in "".join(print_at(tab, top, UNSAVED, 16, is_stale=True))


def check_after_a_new_test(tab, setup_id, hat_id):
    open_part(tab, hat_id)
    tab.scroll_to(100)
    first = print_sheets(tab, PAPERS["A4"])
    assert tab.run("scrollY") == 100
    report(setup_id, steel(), 2.70)
    tab.wait_for("document.querySelector('.length').textContent.includes('139.38')")
    second = print_sheets(tab, PAPERS["A4"])
    assert tab.run("scrollY") == 100
    assert "139.40mm" in first[0] and "139.38mm" in second[0], (first, second)
    check_feet(first + second, "Hat 114")


def above_feet(sheets):
    return [[run for run in sheet.runs if run[0] >= FOOT_ROOM] for sheet in sheets]


def check_a_day(tab, setup_id, hat_id):
    """Whatever the window, its scrolling and the printouts before, the paper is as it is from the top of the page."""
    draw = random.Random(1)
    for size in range(13, 33):
        add_setup(steel(f"V{size} die"))  # These make the screen much longer than what's printed.
    open_part(tab, hat_id)
    for turn in range(12):
        count, is_saved, is_stale = draw.randint(2, 20), draw.random() < 0.5, turn % 4 == 3
        name = f"Part{turn}".ljust(draw.choice([0, 80]), "W")  # A long one scrolls sideways too.
        follow_links_to(tab, save_part(setup_id, equal_legs(count), name), name)
        if not is_saved:
            copy_to_new_part(tab)
            name = UNSAVED
        paper = draw.choice(list(PAPERS))
        with outage(tab) if is_stale else nullcontext():
            from_top = print_at(tab, 0, name, count, paper=paper, is_stale=is_stale)
            for top in [draw.randint(1, 100), draw.randint(100, 1500), BOTTOM]:
                tab.resize(draw.choice([390, 800, 1280]), draw.randint(400, 1200))
                by_button = is_saved and draw.random() < 0.5
                sheets = print_at(tab, top, name, count, draw.randint(0, 500), paper, is_stale, by_button)
                assert above_feet(sheets) == above_feet(from_top), (sheets, from_top)
        tab.wait_for(f"!{FOOT}.includes('out of date')")


with tab_on_new_shop() as tab:
    tab.resize(1280, 650)
    steel_id = add_setup(steel(), USUAL_TESTS)
    hat_id = save_part(steel_id, HAT, "Hat 114")
    check_each_depth(tab, hat_id)
    check_while_print_waits(tab, hat_id)
    check_another_part(tab, steel_id, hat_id)
    check_changed_legs(tab, steel_id)
    check_in_an_outage(tab, steel_id)
    check_after_a_new_test(tab, steel_id, hat_id)
    check_a_day(tab, steel_id, hat_id)
