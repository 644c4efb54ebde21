#!/usr/bin/env python3
"""Prints parts of 2 to 20 legs, saved and not, on each paper and with each warning.

It takes about three minutes, so the gate leaves it out. Run it after `stet build`.
"""
import os
import sys
from contextlib import nullcontext
from pathlib import Path

project = Path(__file__).resolve().parent.parent
sys.path.append(str(project / "test"))
os.environ.setdefault("PROGRAM", str(project / "tmp/main"))
os.environ["URL"] = f"http://127.0.0.1:{os.environ.setdefault('PORT', '8090')}"

from helpers.chromium import tab_on_new_shop
from helpers.paper_checks import PAPERS, check_printout
from helpers.part_pages import outage, show_every_size
from helpers.shop import USUAL_TESTS, add_setup, steel

with tab_on_new_shop() as tab:
    plain = add_setup(steel(), USUAL_TESTS)
    shifted = add_setup(steel("V16 die"), USUAL_TESTS + [2.84, 2.88, 2.85])
    with_one_test = add_setup(steel("V20 die"), [2.65])
    for kind, (setup_id, is_stale) in enumerate([(plain, False), (shifted, False), (with_one_test, False), (plain, True)]):
        for name, count in show_every_size(tab, setup_id, lambda count: f"Part {kind}-{count}"):
            with outage(tab) if is_stale else nullcontext():
                for paper in PAPERS.values():
                    check_printout(tab, paper, name, count, is_stale)
