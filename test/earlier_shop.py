#!/usr/bin/env python3
"""Opens data that the last release without starts saved: Steel, its 20 tests and Hat 114."""
import tarfile
import tempfile
from decimal import Decimal
from pathlib import Path

from built_server import call, server


def hat():
    [part] = call("parts/list")
    return part


with tempfile.TemporaryDirectory() as data:
    with tarfile.open(Path(__file__).with_name("shop_before_starts.tar.gz")) as saved:
        for name in saved.getnames():
            Path(data, name).write_bytes(saved.extractfile(name).read())
    with server(data):
        steel = hat()["setup"]
        assert call("starts/list", setup_id=steel["id"]) == []
        assert steel["shift"] == {"count": 5, "first_number": 16, "median": Decimal("2.85")}, steel
        assert hat()["cut"]["length"] == Decimal("139.36")
        seen = {"tests": 20, "rulings": 0, "starts": 0}
        call("starts/add", setup_id=steel["id"], seen=seen, first_number=16, reason="Coil 4471")
    with server(data):
        assert hat()["cut"]["length"] == Decimal("138.60")
