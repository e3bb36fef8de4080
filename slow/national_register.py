#!/usr/bin/env python3
"""Imports 1,200,000 candidates, and uses the register before and after a restart. It takes minutes,
so the gate doesn't run it. After `stet build`:

    PROGRAM=tmp/main PORT=8090 URL=http://127.0.0.1:8090 slow/national_register.py
"""
import pathlib
import sys
import tempfile

sys.path.append(str(pathlib.Path(__file__).parent.parent / "test"))
from built_server import SUBJECTS, print_times, serving, slowest

SIZE = 1_200_000
AN, YEN = 600_000, 7


def fill_register(office):
    names = {AN: "Lê Văn An", YEN: "Lê Văn Yến"}
    for first in range(1, SIZE + 1, 2_000):
        rows = [
            f"{names.get(n, 'Lê Văn Bình')},{n:08},14/05/2008,c{n}@example.com,8.4,6.75,7.85,7.75"
            for n in range(first, first + 2_000)
        ]
        text = "\n".join(["Name,Number,Born,Email,Math,Lit,Phys,Chem"] + rows)
        assert office.call("imports/save", text=text) == 2_000


def read_register(office):
    def expect(total, numbers, **query):
        found = office.call("register/list", query=query)
        assert (found["total"], [int(row["number"]) for row in found["rows"]]) == (total, numbers), query

    by_number = list(range(1, SIZE + 1))
    by_name = [AN] + [n for n in by_number if n not in (AN, YEN)] + [YEN]
    orders = {"": by_number, "-number": by_number[::-1], "name": by_name, "-name": by_name[::-1]}
    for sort, order in orders.items():
        for search in ["", "le", "van le 0 example.com"]:
            for page in [1, 24_000, 48_000]:
                expect(SIZE, order[(page - 1) * 25:page * 25], sort=sort, search=search, page=page)
        expect(SIZE, order[-1_000:], sort=sort, page=SIZE, page_size=1_000)
        expect(1, [YEN], sort=sort, search="yen")
        expect(0, [], sort=sort, search="nobody")


def regrade(office, was, now):
    [row] = office.call("register/list", query={"search": "yen"})["rows"]
    assert office.call("register/record", id=row["id"])["details"]["name"] == "Lê Văn Yến"

    def sheet(math):
        marks = {"math": math, "literature": "6.75", "physics": "7.85", "chemistry": "7.75"}
        return [{"subject": subject, "typed": marks.get(subject, "")} for subject in SUBJECTS]

    office.call("register/regrade", id=row["id"], sheet={"was": sheet(was), "now": sheet(now)}, reason="Appeal")
    [regraded] = office.call("register/list", query={"search": "yen"})["rows"]
    assert regraded["regrades"] == row["regrades"] + 1 and regraded["marks"][0]["mark"] == float(now)


with tempfile.TemporaryDirectory() as folder:
    with serving(folder) as office:
        fill_register(office)
        read_register(office)
        regrade(office, "8.40", "9.00")
    with serving(folder) as office:
        read_register(office)
        regrade(office, "9.00", "9.25")
print_times()
assert slowest["register/list"] < 3, "the register has to answer within a few seconds"
