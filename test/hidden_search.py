#!/usr/bin/env python3
"""A search of the sample ends within 15 seconds in a hidden tab, and its proposal is saved."""
import os
import pathlib
import sys

sys.dont_write_bytecode = True
import chromium

if not chromium.PROGRAM:
    pathlib.Path(os.environ["SKIP_FILE"]).write_text("there's no Chromium")
    sys.exit()

with chromium.open_page(os.environ["SITE"]) as page:
    page.press_search()
    page.hide()
    page.wait_for_button("Stop searching")
    page.wait_for_button("Search again", seconds=15)

    # The button says that only while there's a proposal.
    page.show()
    page.reload()
    page.wait_for_button("Search again")
