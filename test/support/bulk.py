"""Fills a table to its limits."""
import os
import subprocess
import time

# Names that only differ at their ends take longest to compare, and the last size longest to find.
SIZES = [f"size{n:02}".rjust(80, "x") for n in range(100)]
POINTS = [f"point{n:02}".rjust(80, "x") for n in range(100)]
MAX_STYLES, MAX_ORDERS, MAX_APPROVALS = 500, 2000, 50


def each_point(value):
    return {point: value for point in POINTS}


def timed(client, method, path, body=None):
    start = time.monotonic()
    answer = client.call(method, path, body)
    print(f"{time.monotonic() - start:6.2f} s  {method} {path[:30]}", flush=True)
    return answer


def run_sql(statement):
    """Returns the numbers that a statement gives."""
    command = ["psql", "-XqAt", os.environ["DATABASE_URL"], "-c", statement]
    return [int(word) for word in subprocess.check_output(command).split()]


def copy_style(style_id, times):
    """Returns the copies' ids. The route would send back 1.7 MB for each."""
    return run_sql(f"""
        insert into style (name, buyer_id, table_id, base_size, points)
        select name, buyer_id, table_id, base_size, points from style, generate_series(1, {times})
        where id = {style_id} returning id""")


def copy_orders(order_ids, style_ids, times):
    """Copies orders in the database, since making 27,000 through the routes takes minutes."""
    run_sql(f"""
        insert into sample_order (style_id, table_id, size, status, measured)
        select copy_style_id, table_id, size, status, measured
        from sample_order, unnest(array{style_ids}) copy_style_id, generate_series(1, {times})
        where id = any(array{order_ids})""")
