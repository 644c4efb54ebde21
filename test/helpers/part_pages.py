"""Steps on a saved part's page, and on Cut a part."""
from contextlib import contextmanager

FOOT = "document.querySelector('.sheet-foot')?.textContent.replace(/\\s/g, ' ')"
WARNING = "document.querySelector('.alert.print-only')"

# The server draws the page first, by its own clock, and then the script takes over.
HAS_OWN_CLOCK = f"{FOOT}?.includes('Mar 1, 2027, 9:00')"


def open_part(tab, part_id):
    tab.open(f"/parts/{part_id}", until=HAS_OWN_CLOCK)


def follow_links_to(tab, part_id, name):
    tab.follow_link("/parts")
    tab.wait_for("!document.querySelector('.printout')")
    tab.follow_link(f"/parts/{part_id}")
    tab.wait_for(f"{FOOT}?.includes('{name}')")


def copy_to_new_part(tab):
    tab.press("Copy to a new part")
    tab.wait_for(f"{FOOT}?.includes('Unsaved part')")


def open_cut_screen(tab, setup_id):
    tab.run("sessionStorage.clear()")
    tab.open(f"/cut?setup={setup_id}", until=HAS_OWN_CLOCK)


def type_leg(tab, number, length):
    tab.run(f"document.querySelectorAll('.leg input')[{number - 1}].select()")
    tab.send("Input.insertText", text=str(length))


def type_legs(tab, legs):
    """There must be no more fields than legs."""
    for count in range(tab.run("document.querySelectorAll('.leg').length") + 1, len(legs) + 1):
        tab.press("Add a leg")
        tab.wait_for(f"document.querySelectorAll('.leg').length == {count}")
    for number, length in enumerate(legs, start=1):
        type_leg(tab, number, length)
    tab.wait_for(f"document.querySelector('.working')?.textContent.includes('{legs[-1]}.00 − {len(legs) - 1} bend')")


@contextmanager
def outage(tab):
    tab.send("Network.enable")
    tab.send("Network.setBlockedURLs", urls=["*/_calls/*"])
    tab.run("dispatchEvent(new Event('online'))")  # At this the page asks for its figures again.
    tab.wait_for(WARNING)
    yield
    tab.send("Network.setBlockedURLs", urls=[])
