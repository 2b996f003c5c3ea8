#!/usr/bin/env python3
"""Renames a size that has nearly a million open orders, beside a dropped one with 25,000 approvals.

It takes over a minute. To run it, copy it to test/ for a
`stet test --thorough --scripts --only largest_rename`.
"""
import pathlib
import sys

sys.dont_write_bytecode = True
sys.path.insert(0, str(pathlib.Path(__file__).resolve().parent.parent / "test"))
from support.bulk import MAX_APPROVALS, MAX_ORDERS, MAX_STYLES, SIZES
from support.bulk import copy_orders, copy_style, each_point, run_sql, timed
from support.service import server

with server() as admin:
    _, tess = admin.add_account("technician")
    buyer_id, buyer = admin.add_account("buyer")
    table = {"name": "Wide", "sizes": SIZES, "steps_mm": each_point([10] * 99)}
    table_id = tess.call("POST", "/tables", table)["id"]
    style = {
        "name": "Coat", "buyer_id": buyer_id, "table_id": table_id, "base_size": SIZES[99],
        "points": each_point({"base_mm": 5990, "tolerance_mm": 5}),
    }
    first = tess.call("POST", "/styles", style)["id"]
    others = copy_style(first, MAX_STYLES - 1)

    def measured_order(size, mm):
        order_id = tess.call("POST", "/orders", {"style_id": first, "size": size})["id"]
        tess.call("PUT", f"/orders/{order_id}/measurements", {"measured_mm": each_point(mm)})
        return order_id

    approved, still_open = measured_order(SIZES[98], 5980), measured_order(SIZES[99], 5990)
    buyer.call("POST", f"/orders/{approved}/approve")
    for order_id, count in [(approved, MAX_APPROVALS), (still_open, MAX_ORDERS - MAX_APPROVALS)]:
        copy_orders([order_id], [first], count - 1)
        copy_orders([order_id], others, count)
    run_sql("analyze")  # Postgres would have by now, had the orders come one by one.

    tess.call("DELETE", f"/tables/{table_id}/sizes/{SIZES[98]}")
    largest, name = f"/tables/{table_id}/sizes/{SIZES[99]}", "y" * 80
    assert tess.call("PATCH", largest, {"name": SIZES[98]}, ["name_in_use"]) is None
    assert timed(tess, "PATCH", largest, {"name": name})["sizes"] == SIZES[:98] + [name]
    for size, status, count in [
        (SIZES[98], "approved", MAX_APPROVALS), (name, "measured", MAX_ORDERS - MAX_APPROVALS),
    ]:
        found = f"select count(*) from sample_order where size = '{size}' and status = '{status}'"
        assert run_sql(found) == [MAX_STYLES * count], status
