#!/usr/bin/env python3
"""A buyer approves samples on one copy of the server, while a technician on another changes their size.

Each race has samples that fit only before the change, and samples that fit throughout. Whichever
request wins, the first kind mustn't end up approved, and the second kind must.
"""
import contextlib
import os
import random
import subprocess
import sys
import time
from concurrent.futures import ThreadPoolExecutor

sys.dont_write_bytecode = True
from support.service import server

ROUNDS = 25

# L starts at 570 mm, give or take 10, and each race's change takes it to 580.
FITS_ONLY_BEFORE, FITS_THROUGHOUT = 569, 570
SAMPLES = [FITS_ONLY_BEFORE, FITS_THROUGHOUT] * 2


def at_once(*requests):
    """Starts them a few milliseconds apart at random, so that rounds overlap them in different ways."""
    def send(request):
        time.sleep(random.uniform(0, 0.008))
        return request()

    with ThreadPoolExecutor(len(requests)) as pool:
        return list(pool.map(send, requests))


@contextlib.contextmanager
def holding_order(order_id):
    """Locks an order's row, and yields a function that waits until some request is held up by that."""
    command = ["psql", "-XqAt", "-v", "ON_ERROR_STOP=1", os.environ["DATABASE_URL"]]
    with subprocess.Popen(command, stdin=subprocess.PIPE, stdout=subprocess.PIPE, text=True) as psql:
        def ask(query):
            print(query, file=psql.stdin, flush=True)
            return psql.stdout.readline().strip()

        def wait_for_request():
            deadline = time.monotonic() + 60
            while ask("select count(*) from pg_locks where pg_backend_pid() = any(pg_blocking_pids(pid));") == "0":
                assert time.monotonic() < deadline, "no request reached the order"
                time.sleep(0.01)

        assert ask(f"begin; select id from sample_order where id = {order_id} for update;") == str(order_id)
        yield wait_for_request


class Room:
    """A new shirt on a table of its own. Tess is on the first server, and Tom and Bo on the second."""

    def __init__(self, tess, tom, bo, buyer_id):
        self.tess, self.tom, self.bo = tess, tom, bo
        self.table_id = self.add_table(["M", "L"], [50])
        style = {"name": "Shirt", "buyer_id": buyer_id, "table_id": self.table_id, **self.spec(520)}
        self.style_id = tess.call("POST", "/styles", style)["id"]
        self.chests = {self.measured_order(chest): chest for chest in SAMPLES}

    def add_table(self, sizes, steps):
        table = {"name": "Tops", "sizes": sizes, "steps_mm": {"chest": steps}}
        return self.tess.call("POST", "/tables", table)["id"]

    def spec(self, chest):
        return {"base_size": "M", "points": {"chest": {"base_mm": chest, "tolerance_mm": 10}}}

    def measured_order(self, chest):
        order_id = self.tess.call("POST", "/orders", {"style_id": self.style_id, "size": "L"})["id"]
        self.tess.call("PUT", f"/orders/{order_id}/measurements", {"measured_mm": {"chest": chest}})
        return order_id

    def approve(self, order_id, may_refuse=()):
        return self.bo.call("POST", f"/orders/{order_id}/approve", None, may_refuse) is not None

    def approve_all(self):
        for order_id in self.chests:
            self.approve(order_id)

    def lapse_all(self):
        """Leaves samples that await a decision, and that unlike open orders don't keep their size."""
        self.approve_all()
        self.revise(600)
        self.revise(520)

    def drop_l(self):
        self.tess.call("DELETE", f"/tables/{self.table_id}/sizes/L")

    def rename(self, size, name, may_refuse=()):
        return self.tess.call("PATCH", f"/tables/{self.table_id}/sizes/{size}", {"name": name}, may_refuse)

    # Each of these five returns the ids of the orders that it has lapsed.

    def revise(self, chest):
        path = f"/styles/{self.style_id}/points"
        return self.tess.call("PATCH", path, self.spec(chest))["lapsed_order_ids"]

    def move(self, table_id):
        path = f"/styles/{self.style_id}/move"
        return self.tess.call("POST", path, {"table_id": table_id})["lapsed_order_ids"]

    def add_l(self, technician, table_id, step):
        size = {"name": "L", "side": "above", "neighbor": "M", "steps_mm": {"chest": step}}
        return technician.call("POST", f"/tables/{table_id}/sizes", size)["lapsed_order_ids"]

    def replace_l(self):
        self.drop_l()
        return self.add_l(self.tess, self.table_id, 60)

    def regrade(self, may_lapse, may_refuse=()):
        """Returns None if it's refused."""
        changes = [{"regrade": {"from": "M", "to": "L", "steps_mm": {"chest": 60}}}]
        body = {"changes": changes, "may_lapse": may_lapse}
        answer = self.tess.call("POST", f"/tables/{self.table_id}/rework", body, may_refuse)
        return answer and answer["lapsed_order_ids"]

    def statuses(self):
        chart = self.bo.call("GET", f"/styles/{self.style_id}")["sizes"]
        assert chart[1]["measurements_mm"] == {"chest": 580}, chart
        orders = self.bo.call("GET", f"/orders?style_id={self.style_id}")["items"]
        return {order["id"]: order["status"] for order in orders}

    def expect_outcome(self, approved, lapsed, undecided=None):
        """Expects just the approvals that no longer fit to have lapsed, each reported once."""
        misfits = [order_id for order_id in approved if self.chests[order_id] == FITS_ONLY_BEFORE]
        assert sorted(lapsed) == misfits, (approved, lapsed)
        expected = {order_id: undecided for order_id in self.chests}
        expected.update({order_id: "approved" for order_id in approved})
        expected.update({order_id: "lapsed" for order_id in misfits})
        assert self.statuses() == expected, (self.statuses(), expected)

    def race_approvals(self, change, undecided, may_refuse=()):
        def approval(order_id):
            misfit = ["outside_tolerance"] if self.chests[order_id] == FITS_ONLY_BEFORE else []
            return lambda: self.approve(order_id, [*misfit, *may_refuse])

        lapsed, *answers = at_once(change, *map(approval, self.chests))
        approved = [order_id for order_id, is_approved in zip(self.chests, answers) if is_approved]
        self.expect_outcome(approved, lapsed, undecided)


def approvals_race_a_revision(room):
    room.race_approvals(lambda: room.revise(530), "measured")


def approvals_race_a_move(room):
    roomier = room.add_table(["M", "L"], [60])
    room.race_approvals(lambda: room.move(roomier), "measured")


def approvals_race_a_regrade(room):
    room.race_approvals(lambda: room.regrade(list(room.chests)), "measured")


def an_approval_races_a_regrade_that_may_lapse_nothing(room):
    misfit = next(order_id for order_id, chest in room.chests.items() if chest == FITS_ONLY_BEFORE)
    lapsed, is_approved = at_once(
        lambda: room.regrade([], ["would_lapse"]), lambda: room.approve(misfit, ["outside_tolerance"]))
    assert lapsed == (None if is_approved else []), (lapsed, is_approved)
    if is_approved:
        lapsed = room.regrade([misfit])
    room.expect_outcome([misfit] if is_approved else [], lapsed, "measured")


def approvals_race_a_size_that_comes_back(room):
    room.lapse_all()
    room.race_approvals(room.replace_l, "lapsed", may_refuse=["unknown_size"])


def a_size_comes_back_in_the_middle_of_an_approval(room):
    # Two whole requests seldom fit between an approval's check and its write, so this holds it there.
    room.lapse_all()
    misfit = next(order_id for order_id, chest in room.chests.items() if chest == FITS_ONLY_BEFORE)
    with ThreadPoolExecutor(1) as pool, holding_order(misfit) as wait_for_request:
        approval = pool.submit(room.approve, misfit, ["outside_tolerance"])
        wait_for_request()
        lapsed = room.replace_l()

    room.expect_outcome([misfit] if approval.result() else [], lapsed, "lapsed")


def a_revision_races_a_size_that_comes_back(room):
    # L would be 579, which both samples fit, if the revision went unseen.
    room.approve_all()
    room.drop_l()
    room.revise(519)
    first, second = at_once(lambda: room.revise(520), lambda: room.add_l(room.tom, room.table_id, 60))
    room.expect_outcome(list(room.chests), first + second)


def a_move_races_a_size_that_comes_back(room):
    room.approve_all()
    other = room.add_table(["M"], [])
    first, second = at_once(lambda: room.move(other), lambda: room.add_l(room.tom, other, 60))
    room.expect_outcome(list(room.chests), first + second)


def approvals_race_a_rename_to_their_dropped_size(room):
    room.lapse_all()
    xl = {"name": "XL", "side": "above", "neighbor": "L", "steps_mm": {"chest": 10}}
    room.tess.call("POST", f"/tables/{room.table_id}/sizes", xl)

    def try_to_replace_l():
        room.drop_l()
        assert room.rename("XL", "L", ["name_in_use"]) is None

    def approval(order_id):
        return lambda: room.approve(order_id, ["unknown_size"])

    _, *answers = at_once(try_to_replace_l, *map(approval, room.chests))
    assert room.statuses() == {
        order_id: "approved" if is_approved else "lapsed" for order_id, is_approved in zip(room.chests, answers)
    }


def a_move_races_a_rename_to_its_samples_size(room):
    # If the rename is first, the move judges the samples. Otherwise adding their size does.
    room.approve_all()
    other = room.add_table(["M", "XL"], [60])
    sizes = f"/tables/{other}/sizes"
    lapsed, renamed = at_once(
        lambda: room.move(other), lambda: room.tom.call("PATCH", f"{sizes}/XL", {"name": "L"}, ["name_in_use"]))
    if renamed is None:
        assert lapsed == [], lapsed
        lapsed = room.add_l(room.tom, other, 60)
    room.expect_outcome(list(room.chests), lapsed)


def approvals_and_an_order_race_a_rename(room):
    order = {"style_id": room.style_id, "size": "L"}
    _, ordered, *_ = at_once(
        lambda: room.rename("L", "40"),
        lambda: room.tom.call("POST", "/orders", order, ["unknown_size"]),
        room.approve_all)
    orders = room.bo.call("GET", f"/orders?style_id={room.style_id}")["items"]
    expected = [("40", "approved")] * len(SAMPLES) + ([("40", "ordered")] if ordered else [])
    assert [(each["size"], each["status"]) for each in orders] == expected, orders


RACES = [
    approvals_race_a_revision,
    approvals_race_a_move,
    approvals_race_a_regrade,
    an_approval_races_a_regrade_that_may_lapse_nothing,
    approvals_race_a_size_that_comes_back,
    a_size_comes_back_in_the_middle_of_an_approval,
    a_revision_races_a_size_that_comes_back,
    a_move_races_a_size_that_comes_back,
    approvals_race_a_rename_to_their_dropped_size,
    a_move_races_a_rename_to_its_samples_size,
    approvals_and_an_order_race_a_rename,
]

with server(0) as first, server(1) as second:
    _, tess = first.add_account("technician")
    _, tom = second.add_account("technician")
    buyer_id, bo = second.add_account("buyer")
    for race in RACES:
        print(race.__name__, flush=True)
        for _ in range(ROUNDS):
            race(Room(tess, tom, bo, buyer_id))
