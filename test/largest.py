#!/usr/bin/env python3
"""Fills a table and a style to their limits, and sends each route its largest request.

Each trial starts from a new server, with no tables, styles or orders, so it can be run alone.
"""
import contextlib
import sys
import threading
from concurrent.futures import ThreadPoolExecutor

sys.dont_write_bytecode = True
from support.bulk import MAX_APPROVALS, MAX_ORDERS, MAX_STYLES, POINTS, SIZES
from support.bulk import Room, copy_orders, each_point, run_sql, specified_mm, timed
from support.service import server

MAX_CHANGES, MAX_ACTIVE_ORDERS = 20, 25_000


def largest_size(name, step):
    return {"name": name, "side": "above", "neighbor": SIZES[98], "steps_mm": each_point(step)}


def regrade(at, step):
    return {"regrade": {"from": SIZES[at], "to": SIZES[at + 1], "steps_mm": each_point(step)}}


def order_ids_where(condition):
    return run_sql(f"select id from sample_order where {condition} order by id")


def rename(room, size, name, status):
    """Returns the ids of the orders that then have the name and this status."""
    timed(room.tess, "PATCH", f"{room.sizes_path}/{size}", {"name": name})
    return order_ids_where(f"size = '{name}' and status = '{status}'")


def expect_full(client, path, body=None):
    assert client.call("POST", path, body, ["limit_reached"]) is None, path


@contextlib.contextmanager
def while_measuring(room, style_id):
    """Measures samples again and again, as a room at work would. None of that may fail.

    One is of this style, and its id is yielded. The other is of a style on another table.
    """
    order_ids = [room.measured_order(each, SIZES[50]) for each in (style_id, room.add_style(room.add_table()))]
    stop = threading.Event()

    def measure():
        while not stop.wait(0.2):
            for order_id in order_ids:
                measured = {"measured_mm": each_point(5000)}
                room.tess.call("PUT", f"/orders/{order_id}/measurements", measured)

    with ThreadPoolExecutor(1) as pool:
        measuring = pool.submit(measure)
        try:
            yield order_ids[0]
        finally:
            stop.set()
        measuring.result()


def fill(room):
    """Fills the table with styles, and returns their ids.

    Each has all the approvals that it can in the largest size, which is its base. The first has its
    whole quota of orders, all approved, and each of the next hundred has an open order.
    """
    style_ids = room.fill_with_styles()
    for style_id in style_ids[1:101]:
        room.measured_order(style_id, SIZES[98])
    room.fill_with_approvals(style_ids[:1], SIZES[-MAX_ORDERS // MAX_APPROVALS : -1])
    room.fill_with_approvals(style_ids, SIZES[-1:])
    return style_ids


def each_quota_refuses_one_more(room):
    style_ids = fill(room)
    expect_full(room.tess, room.sizes_path, largest_size("one more", 20))
    expect_full(room.tess, "/styles", room.style(room.table_id))
    expect_full(room.tess, "/orders", {"style_id": style_ids[0], "size": SIZES[0]})
    expect_full(room.buyer, f"/orders/{room.measured_order(style_ids[1], SIZES[99])}/approve")


def a_page_has_orders_of_a_hundred_styles(room):
    fill(room)
    page = timed(room.buyer, "GET", "/orders?limit=100")["items"]
    assert len({order["style_id"] for order in page}) == len(page) == 100


def every_base_is_renamed_and_back(room):
    fill(room)
    for size, name in [(SIZES[99], "y" * 80), ("y" * 80, SIZES[99])]:
        assert len(rename(room, size, name, "approved")) == MAX_STYLES * MAX_APPROVALS


def every_base_is_dropped_and_comes_back_larger(room):
    style_ids = fill(room)
    with while_measuring(room, style_ids[1]):
        timed(room.tess, "DELETE", f"{room.sizes_path}/{SIZES[99]}")
        added = timed(room.tess, "POST", room.sizes_path, largest_size(SIZES[99], 20))
        assert len(added["lapsed_order_ids"]) == MAX_STYLES * MAX_APPROVALS

    page = timed(room.buyer, "GET", "/orders?status=lapsed&limit=100")["items"]
    assert [len(order["deviations"]) for order in page] == [100] * 100
    chart = timed(room.buyer, "GET", f"/styles/{style_ids[-1]}")["sizes"]
    assert [row["measurements_mm"] for row in chart[:99]] == [each_point(specified_mm(size)) for size in SIZES[:99]]


def a_style_full_of_approvals_is_rebased_moved_and_revised(room):
    style_ids = fill(room)
    path = f"/styles/{style_ids[0]}"
    move = {"table_id": room.add_table(), "size_map": {size: size for size in SIZES}}
    revision = {"base_size": SIZES[97], "points": each_point({"base_mm": 9000, "tolerance_mm": 5})}
    with while_measuring(room, style_ids[1]):
        timed(room.tess, "PUT", f"{path}/base", {"size": SIZES[97]})
        for preview in [True, False]:
            moved = timed(room.tess, "POST", f"{path}/move", dict(move, preview=preview))
            assert moved["lapsed_order_ids"] == []
        for preview in [True, False]:
            revised = timed(room.tess, "PATCH", f"{path}/points", dict(revision, preview=preview))
            assert len(revised["lapsed_order_ids"]) == MAX_ORDERS


def a_style_full_of_open_orders_is_revised_and_moved(room):
    fill(room)
    style_id = room.add_style(room.add_table())
    firsts = [room.measured_order(style_id, size) for size in SIZES]
    copy_orders(firsts, [style_id], MAX_ORDERS // len(SIZES) - 1)

    revision = {"base_size": SIZES[99], "points": {POINTS[99]: {"base_mm": 5991}}}
    revised = timed(room.tess, "PATCH", f"/styles/{style_id}/points", revision)
    assert revised["changed_open_order_ids"] == order_ids_where(f"style_id = {style_id}")

    backward = {"table_id": room.add_table(), "size_map": dict(zip(SIZES, reversed(SIZES))), "preview": True}
    moved = timed(room.tess, "POST", f"/styles/{style_id}/move", backward)
    assert moved["changed_open_order_ids"] == order_ids_where(f"style_id = {style_id} and size <> '{SIZES[99]}'")


def fill_for_rework(room):
    """Leaves the table one short of the open or approved orders that a rework allows.

    The approvals are in the largest size, and the styles' base and the open orders in the one below.
    Returns the first style's id.
    """
    style_ids = room.fill_with_styles(base_size=SIZES[98])
    room.fill_with_approvals(style_ids[1:], SIZES[-1:])
    still_open = MAX_ACTIVE_ORDERS - 1 - (MAX_STYLES - 1) * MAX_APPROVALS
    for style_id in style_ids[:still_open]:
        room.measured_order(style_id, SIZES[98])
    run_sql("analyze sample_order")  # Postgres would have by now, had the orders come one by one.
    return style_ids[0]


def a_rework_refuses_one_order_too_many_before_any_change(room):
    style_id = fill_for_rework(room)
    for _ in range(2):
        room.measured_order(style_id, SIZES[98])
    unknown = {"changes": [{"drop": {"size": "unknown"}}], "preview": True}
    expect_full(room.tess, f"/tables/{room.table_id}/rework", unknown)


def a_rework_lapses_every_approval_and_their_size_is_renamed(room):
    style_id = fill_for_rework(room)
    approved = order_ids_where("status = 'approved'")
    path = f"/tables/{room.table_id}/rework"
    with while_measuring(room, style_id) as being_measured:
        # Regrades cost most, and these change every size but the base.
        changes = [regrade(at, 16) for at in range(99 - MAX_CHANGES, 99)]
        preview = timed(room.tess, "POST", path, {"changes": changes, "preview": True})
        assert preview["lapsed_order_ids"] == approved
        assert [len(style["changed_sizes"]) for style in preview["changed_styles"]] == [99] * MAX_STYLES
        assert preview["changed_open_order_ids"] == [being_measured]
        assert timed(room.tess, "POST", path, {"changes": changes, "may_lapse": approved}) == preview

        # This comes last, since a change that pauses the other writes makes the next such one wait.
        assert rename(room, SIZES[99], "y" * 80, "lapsed") == approved


TRIALS = [
    each_quota_refuses_one_more,
    a_page_has_orders_of_a_hundred_styles,
    every_base_is_renamed_and_back,
    every_base_is_dropped_and_comes_back_larger,
    a_style_full_of_approvals_is_rebased_moved_and_revised,
    a_style_full_of_open_orders_is_revised_and_moved,
    a_rework_refuses_one_order_too_many_before_any_change,
    a_rework_lapses_every_approval_and_their_size_is_renamed,
]

for trial in TRIALS:
    print(trial.__name__, flush=True)
    with server() as admin:
        run_sql("truncate sample_order, style, table_size, grade_table")
        trial(Room(admin))
