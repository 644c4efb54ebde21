"""What has to hold of every printout of a part."""
import re
from contextlib import contextmanager

from chromium_tab import FOOT, squeezed

WARNING = "document.querySelector('.alert.print-only')"


def square(count):
    return {"legs": [50] * count, "folds": ["up"] * (count - 1)}


def bend_lines(sheets):
    return re.findall(r"Bend(\d+),up([\d.]+)mm", "".join(sheets))


def copy_to_new_part(tab):
    tab.press("Copy to a new part")
    tab.wait_for(f"{FOOT}?.includes('Unsaved part')")


@contextmanager
def outage(tab):
    tab.send("Network.enable")
    tab.send("Network.setBlockedURLs", urls=["*/_calls/*"])
    tab.run("dispatchEvent(new Event('online'))")  # At this the page asks for its figures again.
    tab.wait_for(WARNING)
    yield
    tab.send("Network.setBlockedURLs", urls=[])


def check_feet(sheets, name, is_stale=False):
    """Each sheet ends with the name and the time, and has more on it than its foot."""
    foot = squeezed(f"{'May be out of date' if is_stale else ''} {name} Printed Mar 1, 2027,")
    for sheet in sheets:
        assert re.fullmatch(rf".+{foot}\d+:\d\dAM", sheet), (name, sheets)


def check_printout(tab, paper, name, leg_count, is_stale=False):
    sheets = tab.print(paper)
    check_feet(sheets, name, is_stale)
    assert "Cuttheflatto" in "".join(sheets) and len(bend_lines(sheets)) == leg_count - 1, sheets
    assert ("outofdate" in "".join(sheets)) == is_stale, sheets
