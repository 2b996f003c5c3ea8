#!/usr/bin/env python3
"""Fills a table and a style to their limits, and sends each route its largest request."""
import contextlib
import sys
import threading
from concurrent.futures import ThreadPoolExecutor

sys.dont_write_bytecode = True
from support.bulk import MAX_APPROVALS, MAX_ORDERS, MAX_STYLES, POINTS, SIZES
from support.bulk import copy_orders, copy_style, each_point, run_sql, timed
from support.service import server

MAX_CHANGES, MAX_ACTIVE_ORDERS = 20, 25_000


def regrade(at, step):
    return {"regrade": {"from": SIZES[at], "to": SIZES[at + 1], "steps_mm": each_point(step)}}


def expect_full(client, path, body=None):
    assert client.call("POST", path, body, ["limit_reached"]) is None, path


@contextlib.contextmanager
def while_measuring(technician, order_ids):
    """Measures these orders again and again, as a room at work would. None of that may fail."""
    stop = threading.Event()

    def measure():
        while not stop.wait(0.2):
            for order_id in order_ids:
                measured = {"measured_mm": each_point(5000)}
                technician.call("PUT", f"/orders/{order_id}/measurements", measured)

    with ThreadPoolExecutor(1) as pool:
        measuring = pool.submit(measure)
        try:
            yield
        finally:
            stop.set()
        measuring.result()


with server() as admin:
    _, tess = admin.add_account("technician")
    buyer_id, buyer = admin.add_account("buyer")

    def measured_order(style_id, size):
        order_id = tess.call("POST", "/orders", {"style_id": style_id, "size": size})["id"]
        measured = {"measured_mm": each_point(5000 + 10 * SIZES.index(size))}
        tess.call("PUT", f"/orders/{order_id}/measurements", measured)
        return order_id

    def approved_order(style_id, size):
        return buyer.call("POST", f"/orders/{measured_order(style_id, size)}/approve")["id"]

    table = {"name": "Wide", "sizes": SIZES, "steps_mm": each_point([10] * 99)}
    table_id, other_id = [timed(tess, "POST", "/tables", table)["id"] for _ in range(2)]
    sizes = f"/tables/{table_id}/sizes"
    largest = {"name": SIZES[99], "side": "above", "neighbor": SIZES[98], "steps_mm": each_point(20)}
    expect_full(tess, sizes, dict(largest, name="one more"))

    style = {
        "name": "Coat", "buyer_id": buyer_id, "table_id": table_id, "base_size": SIZES[99],
        "points": each_point({"base_mm": 5990, "tolerance_mm": 5}),
    }
    style_ids = [timed(tess, "POST", "/styles", style)["id"]]
    style_ids += copy_style(style_ids[0], MAX_STYLES - 2)
    style_ids.append(timed(tess, "POST", "/styles", style)["id"])
    expect_full(tess, "/styles", style)

    # A page of orders costs most when each is for another style.
    busy = style_ids[0]
    open_ids = [measured_order(style_id, SIZES[98]) for style_id in style_ids[1:101]]
    assert len(timed(buyer, "GET", "/orders?limit=100")["items"]) == 100

    approved = [approved_order(busy, size) for size in SIZES[-MAX_ORDERS // MAX_APPROVALS :]]
    copy_orders(approved, [busy], MAX_APPROVALS - 1)
    expect_full(tess, "/orders", {"style_id": busy, "size": SIZES[0]})

    copy_orders(approved[-1:], style_ids[1:], MAX_APPROVALS)
    extra = measured_order(style_ids[1], SIZES[99])
    expect_full(buyer, f"/orders/{extra}/approve")
    tess.call("POST", f"/orders/{extra}/cancel")

    def rename(size, name, status):
        """Returns the ids of the orders that then have the name and this status."""
        timed(tess, "PATCH", f"{sizes}/{size}", {"name": name})
        return run_sql(f"select id from sample_order where size = '{name}' and status = '{status}' order by id")

    # Every style's base is renamed and back, along with all the approvals that a size can have.
    for size, name in [(SIZES[99], "y" * 80), ("y" * 80, SIZES[99])]:
        assert len(rename(size, name, "approved")) == MAX_STYLES * MAX_APPROVALS

    # Each change has to get through while other samples are measured, on its table and on another.
    elsewhere = tess.call("POST", "/styles", dict(style, table_id=other_id))["id"]
    being_measured = [measured_order(each, SIZES[50]) for each in (style_ids[1], elsewhere)]
    with while_measuring(tess, being_measured):
        # Every style loses its base, and then the size comes back 10 mm larger.
        timed(tess, "DELETE", f"{sizes}/{SIZES[99]}")
        lapsed = timed(tess, "POST", sizes, largest)["lapsed_order_ids"]
        assert len(lapsed) == MAX_STYLES * MAX_APPROVALS

        timed(tess, "PUT", f"/styles/{busy}/base", {"size": SIZES[97]})
        move = {"table_id": other_id, "size_map": {size: size for size in SIZES}}
        for preview in [True, False]:
            moved = timed(tess, "POST", f"/styles/{busy}/move", dict(move, preview=preview))
            assert moved["lapsed_order_ids"] == []
        revision = {"base_size": SIZES[97], "points": each_point({"base_mm": 9000, "tolerance_mm": 5})}
        for preview in [True, False]:
            revised = timed(tess, "PATCH", f"/styles/{busy}/points", dict(revision, preview=preview))
            assert len(revised["lapsed_order_ids"]) == MAX_ORDERS - MAX_APPROVALS

    # A style with all the open orders that it can have, in every size, is revised and moved.
    all_open = tess.call("POST", "/styles", dict(style, table_id=other_id))["id"]
    firsts = [measured_order(all_open, size) for size in SIZES]
    copy_orders(firsts, [all_open], MAX_ORDERS // len(SIZES) - 1)
    its_orders = run_sql(f"select id from sample_order where style_id = {all_open} order by id")
    in_base = run_sql(f"select id from sample_order where style_id = {all_open} and size = '{SIZES[99]}'")
    revision = {"base_size": SIZES[99], "points": {POINTS[99]: {"base_mm": 5991}}}
    assert timed(tess, "PATCH", f"/styles/{all_open}/points", revision)["changed_open_order_ids"] == its_orders
    backward = {"table_id": table_id, "size_map": dict(zip(SIZES, reversed(SIZES))), "preview": True}
    assert timed(tess, "POST", f"/styles/{all_open}/move", backward)["changed_open_order_ids"] == [
        order_id for order_id in its_orders if order_id not in in_base]

    page = timed(buyer, "GET", "/orders?status=lapsed&limit=100")["items"]
    assert [len(order["deviations"]) for order in page] == [100] * 100
    chart = timed(buyer, "GET", f"/styles/{style_ids[-1]}")["sizes"]
    assert [row["measurements_mm"] for row in chart[:99]] == [each_point(5000 + 10 * n) for n in range(99)]

    # The table is filled again, its largest size is corrected, and that size's samples are approved.
    rework = f"/tables/{table_id}/rework"
    copy_style(style_ids[1], 1)
    tess.call("POST", rework, {"changes": [regrade(98, 10)]})
    approved = sorted(run_sql(f"""
        update sample_order set status = 'approved'
        where table_id = {table_id} and status = 'lapsed' returning id"""))
    run_sql("analyze sample_order")  # Postgres would have by now, had the orders come one by one.

    # One order too many is refused before any change is looked at.
    for order_id in open_ids[MAX_ACTIVE_ORDERS - len(approved) :]:
        tess.call("POST", f"/orders/{order_id}/cancel")
    expect_full(tess, rework, {"changes": [{"drop": {"size": "unknown"}}], "preview": True})
    tess.call("POST", f"/orders/{open_ids[0]}/cancel")

    with while_measuring(tess, being_measured):
        # Regrades cost most, and these change every size but the base.
        changes = [regrade(at, 16) for at in range(99 - MAX_CHANGES, 99)]
        preview = timed(tess, "POST", rework, {"changes": changes, "preview": True})
        assert preview["lapsed_order_ids"] == approved
        assert [len(style["changed_sizes"]) for style in preview["changed_styles"]] == [99] * MAX_STYLES
        assert len(preview["changed_open_order_ids"]) == 1
        assert timed(tess, "POST", rework, {"changes": changes, "may_lapse": approved}) == preview

        # This comes last, since a change that pauses the other writes makes the next such one wait.
        assert rename(SIZES[99], "y" * 80, "lapsed") == approved
