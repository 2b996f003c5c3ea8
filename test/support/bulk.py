"""Fills a table to its limits."""
import os
import subprocess
import time

# Names that only differ at their ends take longest to compare, and the last size longest to find.
SIZES = [f"size{n:02}".rjust(80, "x") for n in range(100)]
POINTS = [f"point{n:02}".rjust(80, "x") for n in range(100)]
MAX_STYLES, MAX_ORDERS, MAX_APPROVALS = 500, 2000, 50


def each_point(value):
    return {point: value for point in POINTS}


def specified_mm(size):
    return 5000 + 10 * SIZES.index(size)


def timed(client, method, path, body=None):
    start = time.monotonic()
    answer = client.call(method, path, body)
    print(f"{time.monotonic() - start:6.2f} s  {method} {path[:30]}", flush=True)
    return answer


def run_sql(statement):
    """Returns the numbers that a statement gives."""
    command = ["psql", "-XqAt", os.environ["DATABASE_URL"], "-c", statement]
    return [int(word) for word in subprocess.check_output(command).split()]


def copy_style(style_id, times):
    """Returns the copies' ids. The route would send back 1.7 MB for each."""
    return run_sql(f"""
        insert into style (name, buyer_id, table_id, base_size, points)
        select name, buyer_id, table_id, base_size, points from style, generate_series(1, {times})
        where id = {style_id} returning id""")


def copy_orders(order_ids, style_ids, times):
    """Copies orders in the database, since making 27,000 through the routes takes minutes."""
    run_sql(f"""
        insert into sample_order (style_id, table_id, size, status, measured)
        select copy_style_id, table_id, size, status, measured
        from sample_order, unnest(array{style_ids}) copy_style_id, generate_series(1, {times})
        where id = any(array{order_ids})""")


class Room:
    """A technician, a buyer, and a table with all the sizes and points that it can have.

    Each style measures 5000 mm at every point of the smallest size, and 10 mm more in each next one.
    """

    def __init__(self, admin):
        _, self.tess = admin.add_account("technician")
        self.buyer_id, self.buyer = admin.add_account("buyer")
        self.table_id = self.add_table()
        self.sizes_path = f"/tables/{self.table_id}/sizes"

    def add_table(self):
        table = {"name": "Wide", "sizes": SIZES, "steps_mm": each_point([10] * 99)}
        return timed(self.tess, "POST", "/tables", table)["id"]

    def style(self, table_id, base_size=SIZES[99]):
        return {
            "name": "Coat", "buyer_id": self.buyer_id, "table_id": table_id, "base_size": base_size,
            "points": each_point({"base_mm": specified_mm(base_size), "tolerance_mm": 5}),
        }

    def add_style(self, table_id, base_size=SIZES[99]):
        return timed(self.tess, "POST", "/styles", self.style(table_id, base_size))["id"]

    def fill_with_styles(self, base_size=SIZES[99]):
        """Returns the ids of the table's whole quota. The first and the last go through the route."""
        first = self.add_style(self.table_id, base_size)
        return [first, *copy_style(first, MAX_STYLES - 2), self.add_style(self.table_id, base_size)]

    def measured_order(self, style_id, size):
        order_id = self.tess.call("POST", "/orders", {"style_id": style_id, "size": size})["id"]
        measured = {"measured_mm": each_point(specified_mm(size))}
        self.tess.call("PUT", f"/orders/{order_id}/measurements", measured)
        return order_id

    def approved_order(self, style_id, size):
        return self.buyer.call("POST", f"/orders/{self.measured_order(style_id, size)}/approve")["id"]

    def fill_with_approvals(self, style_ids, sizes):
        """Gives each of these styles its whole quota of approvals in each of these sizes."""
        firsts = [self.approved_order(style_ids[0], size) for size in sizes]
        copy_orders(firsts, style_ids[:1], MAX_APPROVALS - 1)
        if style_ids[1:]:
            copy_orders(firsts, style_ids[1:], MAX_APPROVALS)
