#!/usr/bin/env python3
"""Opens data that earlier releases saved."""
import tarfile
import tempfile
from decimal import Decimal
from pathlib import Path

from helpers.server import call, server
from helpers.shop import report, save_part


def hat():
    [part] = call("parts/list")
    return part


def unpack(archive, data):
    with tarfile.open(Path(__file__).with_name(archive)) as saved:
        for name in saved.getnames():
            Path(data, name).write_bytes(saved.extractfile(name).read())


def turned(name):
    return f"\u202e{name[::-1]}\u202c"


# The last release without starts saved Steel, its 20 tests and Hat 114.
with tempfile.TemporaryDirectory() as data:
    unpack("shop_before_starts.tar.gz", data)
    with server(data):
        steel = hat()["setup"]
        assert call("starts/list", setup_id=steel["id"]) == []
        assert steel["shift"] == {"count": 5, "first_number": 16, "median": Decimal("2.85")}, steel
        assert hat()["cut"]["length"] == Decimal("139.36")
        seen = {"tests": 20, "rulings": 0, "starts": 0}
        call("starts/add", setup_id=steel["id"], seen=seen, first_number=16, reason="Coil 4471")
    with server(data):
        assert hat()["cut"]["length"] == Decimal("138.60")

# Every name in this shop steers direction. It has V12 with five tests and a hat, and V16 with none.
with tempfile.TemporaryDirectory() as data:
    unpack("shop_with_turned_names.tar.gz", data)
    with server(data):
        part, (tested, untested) = hat(), call("setups/list")
        assert (part["name"], part["author"]) == (turned("Hat 114"), turned("Fay")), part
        assert (tested["spec"]["metal"], tested["spec"]["tooling"]) == (turned("Steel"), turned("V12")), tested
        assert part["cut"]["length"] == Decimal("139.40")

        report(tested["id"], tested["spec"], 2.65)
        call("parts/remove", id=save_part(tested["id"], part["profile"], "Hat 115"))
        for is_retired in [True, False]:
            call("setups/set_retired", id=tested["id"], seen=tested["spec"], is_retired=is_retired)
        for setup, edits in [(tested, {}), (untested, {"thickness": 2}), (untested, {"tooling": "V16"})]:
            was = {"spec": setup["spec"], "note": setup["note"]}
            setup.update(call("setups/update", id=setup["id"], change={"was": was, "now": {"spec": was["spec"] | edits, "note": "Oily"}}))
        for name in [turned("Fay"), "Fay"]:
            call("account/rename", name={"was": turned("Fay"), "now": name})
    with server(data):
        assert (hat()["name"], hat()["author"], hat()["setup"]["summary"]["count"]) == (turned("Hat 114"), "Fay", 6)
