"""Steps on a saved part's page, and on Cut a part."""
from contextlib import contextmanager

from .shop import equal_legs, save_part

UNSAVED = "Unsaved part"  # The name that Cut a part prints.
FOOT = "document.querySelector('.sheet-foot')?.textContent.replace(/\\s/g, ' ')"
WARNING = "document.querySelector('.alert.print-only')"

# The server draws the page first, by its own clock, and then the script takes over.
HAS_OWN_CLOCK = f"{FOOT}?.includes('Mar 1, 2027, 9:00')"


def open_part(tab, part_id):
    tab.open(f"/parts/{part_id}", until=HAS_OWN_CLOCK)


def follow_links_to(tab, part_id, name):
    """Gets there with no reload. The part has to be on the first page of the list, which has 25."""
    tab.follow_link("/parts")
    tab.wait_for("!document.querySelector('.printout')")
    tab.follow_link(f"/parts/{part_id}")
    tab.wait_for(f"{FOOT}?.includes('{name}')")


def copy_to_new_part(tab):
    tab.press("Copy to a new part")
    tab.wait_for(f"{FOOT}?.includes('{UNSAVED}')")


def show_every_size(tab, setup_id, name_for, reloads=True):
    """Shows a part of each size, saved and then copied to a new one. Yields its name and how many legs it has."""
    for count in range(2, 21):
        name = name_for(count)
        part_id = save_part(setup_id, equal_legs(count), name)
        if reloads:
            open_part(tab, part_id)
        else:
            follow_links_to(tab, part_id, name)
        yield name, count

        if reloads:
            open_part(tab, part_id)
        copy_to_new_part(tab)
        yield UNSAVED, count


def open_cut_screen(tab, setup_id):
    tab.run("sessionStorage.clear()")
    tab.open(f"/cut?setup={setup_id}", until=HAS_OWN_CLOCK)


def type_leg(tab, number, length):
    tab.run(f"document.querySelectorAll('.leg input')[{number - 1}].select()")
    tab.send("Input.insertText", text=str(length))


def type_legs(tab, legs):
    """There must be no more fields than legs."""
    for count in range(tab.run("document.querySelectorAll('.leg').length") + 1, len(legs) + 1):
        tab.press("Add a leg")
        tab.wait_for(f"document.querySelectorAll('.leg').length == {count}")
    for number, length in enumerate(legs, start=1):
        type_leg(tab, number, length)
    tab.wait_for(f"document.querySelector('.working')?.textContent.includes('{legs[-1]}.00 − {len(legs) - 1} bend')")


@contextmanager
def outage(tab):
    tab.send("Network.enable")
    tab.send("Network.setBlockedURLs", urls=["*/_calls/*"])
    tab.run("dispatchEvent(new Event('online'))")  # At this the page asks for its figures again.
    tab.wait_for(WARNING)
    yield
    tab.send("Network.setBlockedURLs", urls=[])
