"""Printing, and what has to hold of every printout of a part."""
import re

from .pdf import read_sheets, squeezed

PAPERS = {"A4": (8.27, 11.69), "Letter": (8.5, 11)}  # in inches

# In pixels above the paper's bottom edge: the foot's last line, and the top of the room that's kept for it.
FOOT_LINE, FOOT_ROOM = 42, 105


def print_sheets(tab, paper):
    return read_sheets(tab.print_pdf(paper))


def bend_lines(sheets):
    return re.findall(r"Bend(\d+),(?:up|down)([\d.]+)mm", "".join(sheets))


def check_feet(sheets, name, is_stale=False):
    """Each sheet ends with the name and the time, at its bottom and clear of the rest, and has more on it than that."""
    foot = squeezed(f"{'May be out of date' if is_stale else ''} {name} Printed Mar 1, 2027,")
    for sheet in sheets:
        assert re.fullmatch(rf".+{foot}\d+:\d\dAM", sheet), (name, sheets)
        at_bottom = "".join(text for height, text in sheet.runs if height < FOOT_ROOM)
        assert re.fullmatch(rf"{foot}\d+:\d\dAM", at_bottom) and abs(sheet.runs[-1][0] - FOOT_LINE) <= 1, sheet.runs


def check_unbroken(tab, sheets):
    """All of the screen's answer is on one sheet, and each heading is followed by its drawing's labels."""
    answer = tab.run("document.querySelector('.answer').textContent")
    legs = tab.run("[...document.querySelectorAll('.bent text')].map(it => it.textContent).join('')")
    for whole in [answer, f"Once it's bent {legs}", "Bend lines, from leg 1's edge 1"]:
        assert sum(squeezed(whole) in sheet for sheet in sheets) == 1, (whole, sheets)


def check_printout(tab, paper, name, leg_count, is_stale=False):
    sheets = print_sheets(tab, paper)
    check_feet(sheets, name, is_stale)
    check_unbroken(tab, sheets)
    assert "Cuttheflatto" in "".join(sheets) and len(bend_lines(sheets)) == leg_count - 1, sheets
    assert ("outofdate" in "".join(sheets)) == is_stale, sheets
    return sheets
