#!/usr/bin/env python3
"""Technicians change one table and its styles at the same time, through two copies of the server."""
import sys
from concurrent.futures import ThreadPoolExecutor

sys.dont_write_bytecode = True
from support.service import server

SIZES = [str(size) for size in range(10)]
STEPS = [11, 13, 17, 19, 23, 29, 31, 37, 41]
CHESTS = {size: 500 + sum(STEPS[:at]) for at, size in enumerate(SIZES)}


def race(first, second, buyer_id):
    table = first.call("POST", "/tables", {"name": "Tops", "sizes": SIZES, "steps_mm": {"chest": STEPS}})
    sizes = f"/tables/{table['id']}/sizes"
    style = {
        "name": "Shirt", "buyer_id": buyer_id, "table_id": table["id"], "base_size": "0",
        "points": {"chest": {"base_mm": 500, "tolerance_mm": 5}},
    }
    style_ids = [first.call("POST", "/styles", style)["id"] for _ in range(2)]

    expected = dict(CHESTS)
    with ThreadPoolExecutor(5) as pool:
        for size in SIZES[1:]:
            extra = {"name": f"{size}+", "side": "above", "neighbor": "0", "steps_mm": {"chest": int(size)}}
            order = {"style_id": style_ids[0], "size": size}
            calls = [
                pool.submit(first.call, "DELETE", f"{sizes}/{size}", None, ["open_order"]),
                pool.submit(second.call, "POST", "/orders", order, ["unknown_size"]),
                pool.submit(second.call, "POST", sizes, extra),
            ] + [
                pool.submit(copy.call, "PUT", f"/styles/{style_id}/base", {"size": size}, ["unknown_size"])
                for copy, style_id in zip([first, second], style_ids)
            ]
            dropped, ordered, *_ = [call.result() for call in calls]
            assert (dropped is None) != (ordered is None), "exactly one of them has to succeed"
            expected[extra["name"]] = 500 + int(size)
            if dropped:
                del expected[size]

    for style_id in style_ids:
        chart = second.call("GET", f"/styles/{style_id}")["sizes"]
        assert {row["size"]: row["measurements_mm"]["chest"] for row in chart} == expected, chart


with server(0) as first, server(1) as second:
    buyer_id, _ = first.add_account("buyer")
    for _ in range(5):
        race(first, second, buyer_id)
