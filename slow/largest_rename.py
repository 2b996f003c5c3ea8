#!/usr/bin/env python3
"""Renames a size that has nearly a million open orders, beside a dropped one with 25,000 approvals.

It takes over a minute. To run it, copy it to test/ for a
`stet test --thorough --scripts --only largest_rename`.
"""
import pathlib
import sys

sys.dont_write_bytecode = True
sys.path.insert(0, str(pathlib.Path(__file__).resolve().parent.parent / "test"))
from support.bulk import MAX_APPROVALS, MAX_ORDERS, MAX_STYLES, SIZES
from support.bulk import Room, copy_orders, run_sql, timed
from support.service import server

with server() as admin:
    room = Room(admin)
    style_ids = room.fill_with_styles()
    room.fill_with_approvals(style_ids, [SIZES[98]])
    still_open = room.measured_order(style_ids[0], SIZES[99])
    copy_orders([still_open], style_ids[:1], MAX_ORDERS - MAX_APPROVALS - 1)
    copy_orders([still_open], style_ids[1:], MAX_ORDERS - MAX_APPROVALS)
    run_sql("analyze")  # Postgres would have by now, had the orders come one by one.

    room.tess.call("DELETE", f"{room.sizes_path}/{SIZES[98]}")
    largest, name = f"{room.sizes_path}/{SIZES[99]}", "y" * 80
    assert room.tess.call("PATCH", largest, {"name": SIZES[98]}, ["name_in_use"]) is None
    assert timed(room.tess, "PATCH", largest, {"name": name})["sizes"] == SIZES[:98] + [name]
    for size, status, count in [
        (SIZES[98], "approved", MAX_APPROVALS), (name, "measured", MAX_ORDERS - MAX_APPROVALS),
    ]:
        found = f"select count(*) from sample_order where size = '{size}' and status = '{status}'"
        assert run_sql(found) == [MAX_STYLES * count], status
