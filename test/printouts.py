"""What has to hold of every printout of a part."""
import re
from contextlib import contextmanager

from chromium_tab import FOOT, squeezed

WARNING = "document.querySelector('.alert.print-only')"

# In pixels above the paper's bottom edge: the foot's last line, and the top of the room that's kept for it.
FOOT_LINE, FOOT_ROOM = 42, 105


def square(count):
    return {"legs": [50] * count, "folds": ["up"] * (count - 1)}


def bend_lines(sheets):
    return re.findall(r"Bend(\d+),(?:up|down)([\d.]+)mm", "".join(sheets))


def follow_links_to(tab, part_id, name):
    tab.follow_link("/parts")
    tab.wait_for("!document.querySelector('.printout')")
    tab.follow_link(f"/parts/{part_id}")
    tab.wait_for(f"{FOOT}?.includes('{name}')")


def copy_to_new_part(tab):
    tab.press("Copy to a new part")
    tab.wait_for(f"{FOOT}?.includes('Unsaved part')")


def open_cut_screen(tab, setup_id):
    tab.run("sessionStorage.clear()")
    tab.open(f"/cut?setup={setup_id}")


def type_leg(tab, number, length):
    tab.run(f"document.querySelectorAll('.leg input')[{number - 1}].select()")
    tab.send("Input.insertText", text=str(length))


def type_legs(tab, legs):
    """There must be no more fields than legs."""
    for count in range(tab.run("document.querySelectorAll('.leg').length") + 1, len(legs) + 1):
        tab.press("Add a leg")
        tab.wait_for(f"document.querySelectorAll('.leg').length == {count}")
    for number, length in enumerate(legs, start=1):
        type_leg(tab, number, length)
    tab.wait_for(f"document.querySelector('.working')?.textContent.includes('{legs[-1]}.00 − {len(legs) - 1} bend')")


@contextmanager
def outage(tab):
    tab.send("Network.enable")
    tab.send("Network.setBlockedURLs", urls=["*/_calls/*"])
    tab.run("dispatchEvent(new Event('online'))")  # At this the page asks for its figures again.
    tab.wait_for(WARNING)
    yield
    tab.send("Network.setBlockedURLs", urls=[])


def check_feet(sheets, name, is_stale=False):
    """Each sheet ends with the name and the time, at its bottom and clear of the rest, and has more on it than that."""
    foot = squeezed(f"{'May be out of date' if is_stale else ''} {name} Printed Mar 1, 2027,")
    for sheet in sheets:
        assert re.fullmatch(rf".+{foot}\d+:\d\dAM", sheet), (name, sheets)
        at_bottom = "".join(text for height, text in sheet.runs if height < FOOT_ROOM)
        assert re.fullmatch(rf"{foot}\d+:\d\dAM", at_bottom) and abs(sheet.runs[-1][0] - FOOT_LINE) <= 1, sheet.runs


def check_unbroken(tab, sheets):
    """All of the screen's answer is on one sheet, and each heading is followed by its drawing's labels."""
    answer = tab.run("document.querySelector('.answer').textContent")
    legs = tab.run("[...document.querySelectorAll('.bent text')].map(it => it.textContent).join('')")
    for whole in [answer, f"Once it's bent {legs}", "Bend lines, from leg 1's edge 1"]:
        assert sum(squeezed(whole) in sheet for sheet in sheets) == 1, (whole, sheets)


def check_printout(tab, paper, name, leg_count, is_stale=False):
    sheets = tab.print(paper)
    check_feet(sheets, name, is_stale)
    check_unbroken(tab, sheets)
    assert "Cuttheflatto" in "".join(sheets) and len(bend_lines(sheets)) == leg_count - 1, sheets
    assert ("outofdate" in "".join(sheets)) == is_stale, sheets
    return sheets
