#!/usr/bin/env python3
"""Prints parts of 2 to 20 legs, saved and not, on each paper and with each warning.

It takes about three minutes, so the gate leaves it out. Run it after `stet build`.
"""
import os
import sys
import tempfile
from contextlib import nullcontext
from pathlib import Path

project = Path(__file__).resolve().parent.parent
sys.path.append(str(project / "test"))
os.environ.setdefault("PROGRAM", str(project / "tmp/main"))
os.environ["URL"] = f"http://127.0.0.1:{os.environ.setdefault('PORT', '8090')}"

from built_server import add_steel, call, server
from chromium_tab import PAPERS, signed_in_tab
from printouts import check_printout, copy_to_new_part, outage, square

with tempfile.TemporaryDirectory(ignore_cleanup_errors=True) as folder:
    with server(f"{folder}/data"), signed_in_tab(f"{folder}/profile") as tab:
        plain = add_steel()
        shifted = add_steel("V16 die", [52.62, 52.70, 52.58, 52.65, 52.66, 52.84, 52.88, 52.85])
        with_one_test = add_steel("V20 die", [52.65])
        for kind, (setup_id, is_stale) in enumerate([(plain, False), (shifted, False), (with_one_test, False), (plain, True)]):
            for count in range(2, 21):
                saved_name = f"Part {kind}-{count}"
                part_id = call("parts/save", setup_id=setup_id, profile=square(count), name=saved_name)
                for name in [saved_name, "Unsaved part"]:
                    tab.open_part(part_id)
                    if name != saved_name:
                        copy_to_new_part(tab)
                    with outage(tab) if is_stale else nullcontext():
                        for paper in PAPERS.values():
                            check_printout(tab, paper, name, count, is_stale)
