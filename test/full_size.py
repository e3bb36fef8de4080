#!/usr/bin/env python3
"""Runs the built server on ten of the largest imports, three candidates' 200 codes, 1,000 corrections,
the largest renames and the largest lists."""
import random
import re
import tempfile

from built_server import PASSWORD, SUBJECTS, Client, print_times, serving, wait_for

HEADINGS = "Name,Number,Born,Email,Math,Lit,Lang,Phys,Chem,Bio,Hist,Geo,Econ,Info,Tech"


def fill_register(office):
    for first in range(0, 20_000, 2_000):
        rows = [
            f"Nguyễn Thị Hồng Nhung,{n:08},14/05/2008,c{n}@example.com" + ",7.25" * len(SUBJECTS)
            for n in range(first, first + 2_000)
        ]
        text = "\n".join([HEADINGS] + rows)
        assert office.call("imports/preview", text=text)["problems"] == []
        assert office.call("imports/save", text=text) == 2_000
    assert office.call("register/list", query={"search": "nhung", "sort": "name"})["total"] == 20_000


def make_codes(candidate):
    """They're all for one recipient, so each is checked against all the earlier ones."""
    draw = random.Random(1)
    for _ in range(200):
        subjects = draw.sample(SUBJECTS, draw.randint(2, 10))
        is_reached = draw.random() < 0.5
        threshold = round(7.25 * len(subjects) + (0 if is_reached else 0.01), 2)
        question = {"subjects": subjects, "extent": {"threshold": threshold}}
        terms = {"recipient": "Viettel", "question": question, "details": []}
        code = candidate.call("codes/one", id=candidate.call("codes/make", terms=terms, accepted=SUBJECTS))
        assert Client().call("visitors/look_up", code=code["text"])["answer"] == {"reaches": is_reached}


def make_totals_between_regrades(office, candidate, record):
    """Every mark changes after each 20 totals, so the warning has 110 marks to work out."""
    def sheet(mark):
        return [{"subject": subject, "typed": f"{mark / 100:.2f}"} for subject in SUBJECTS]

    draw = random.Random(2)
    for mark in range(725, 735):
        for _ in range(20):
            question = {"subjects": draw.sample(SUBJECTS, draw.randint(2, 10)), "extent": "total"}
            terms = {"recipient": "Viettel", "question": question, "details": []}
            candidate.call("codes/make", terms=terms, accepted=SUBJECTS)
        change = {"was": sheet(mark), "now": sheet(mark + 1)}
        office.call("register/regrade", id=record, sheet=change, reason="Appeal")

    # Under another heading, a code for the old name may be for someone who holds any choice of them.
    [group] = candidate.call("codes/by_recipient")
    candidate.call("codes/rename", id=group["id"], joining=None, change={"was": "Viettel", "now": "VT"})
    assert len(candidate.call("codes/preview", terms=terms)["exposures"]) == len(SUBJECTS)


def make_marks_and_thresholds(candidate):
    """Each mark has one code, and exact thresholds give it too, so each needs its own deduction."""
    def make(subjects, extent):
        question = {"subjects": subjects, "extent": extent}
        terms = {"recipient": "Viettel", "question": question, "details": ["name"]}
        return candidate.call("codes/make", terms=terms, accepted=SUBJECTS)

    draw = random.Random(3)
    ids = [make([subject], "marks") for subject in SUBJECTS]
    for _ in range(200 - len(ids)):
        subjects = draw.sample(SUBJECTS, draw.randint(2, 10))
        make(subjects, {"threshold": round(7.25 * len(subjects) + draw.choice([0, 0.01]), 2)})

    [group] = candidate.call("codes/by_recipient")
    assert group["given_away"] == []
    for subject, id in zip(SUBJECTS, ids):
        assert candidate.call("codes/one", id=id)["left_if_withdrawn"] == [subject]
        candidate.call("codes/withdraw", id=id)
    assert candidate.call("codes/by_recipient")[0]["given_away"] == SUBJECTS


def rename_and_join(candidate):
    """Each code takes the next one's name, so all 200 are linked. Then they're joined, one by one."""
    def name(number):
        return f"{number:03}".rjust(120, "ế")

    def rename(id, was, now, joining=None):
        candidate.call("codes/rename", id=id, joining=joining, change={"was": was, "now": now})

    draw, ids = random.Random(4), []
    for number in range(200):
        subjects = draw.sample(SUBJECTS, draw.randint(2, 10))
        threshold = round(7.25 * len(subjects) + draw.choice([0, 0.01]), 2)
        question = {"subjects": subjects, "extent": {"threshold": threshold}}
        terms = {"recipient": name(number), "question": question, "details": []}
        ids.append(candidate.call("codes/make", terms=terms, accepted=SUBJECTS))
    for number in reversed(range(200)):
        rename(ids[number], name(number), name(number + 1))
    assert len(candidate.call("codes/by_recipient")) == 200

    for number in range(1, 200):
        candidate.call("codes/preview", terms=terms | {"recipient": name(1)})
        rename(ids[number], name(number + 1), name(1), joining=ids[0])
    [group] = candidate.call("codes/by_recipient")
    assert group["name"] == name(1) and sorted(code["id"] for code in group["codes"]) == sorted(ids)
    assert candidate.call("codes/one", id=ids[-1])["recipient"] == name(1)


def correct_often(office, candidate, record):
    """There's no limit on corrections, and this is far more than a record should ever have."""
    details = office.call("register/record", id=record)["details"]
    for count in range(1_000):
        change = {"was": details, "now": details | {"name": f"Nhung {count}"}}
        details = office.call("register/correct", id=record, change=change)
    assert len(candidate.call("results/mine")["transcript"]["corrections"]) == 1_000
    [group] = candidate.call("codes/by_recipient")
    assert Client().call("visitors/look_up", code=group["codes"][0]["text"])["corrected"] == ["name"]


def check_lists(office, corrected, log_path):
    """One list has 2,000 different codes. The other repeats one whose record has 1,000 corrections."""
    codes = []
    for number in range(100, 110):
        candidate = invite(office, f"c{number}@example.com", log_path)
        for college in range(200):
            question = {"subjects": SUBJECTS, "extent": "marks"}
            terms = {"recipient": f"College {college}", "question": question, "details": ["name", "born", "number"]}
            id = candidate.call("codes/make", terms=terms, accepted=SUBJECTS)
            codes.append(candidate.call("codes/one", id=id)["text"])
    found = Client().call("visitors/look_up_all", codes=codes)["statements"]
    assert [(int(it["number"]), it["recipient"]) for it in found] == [
        (number, f"College {college}") for number in range(100, 110) for college in range(200)
    ]

    [group] = corrected.call("codes/by_recipient")
    found = Client().call("visitors/look_up_all", codes=[group["codes"][0]["text"]] * 2_000)["statements"]
    assert [it["corrected"] for it in found] == [["name"]] * 2_000

    log = open(log_path).read().replace("-", "")
    assert not any(code.replace("-", "") in log for code in codes)


def invite(office, email, log_path):
    def invitations():  # With SMTP=log, the server prints them.
        return re.findall(r"/reset#([\w.-]+)", open(log_path).read())

    candidate, earlier = Client(), len(invitations())
    office.call("people/invite", name="Nhung", email=email, role="candidate")
    candidate.call("reset/set_password", code=wait_for(lambda: invitations()[earlier]), password=PASSWORD)
    candidate.call("account/sign_in", email=email, password=PASSWORD)
    return candidate


def exercise(office, log_path):
    fill_register(office)
    make_codes(invite(office, "c7@example.com", log_path))
    [row] = office.call("register/list", query={"search": "c8@example.com"})["rows"]
    make_totals_between_regrades(office, invite(office, row["email"], log_path), row["id"])
    [row] = office.call("register/list", query={"search": "c9@example.com"})["rows"]
    candidate = invite(office, row["email"], log_path)
    make_marks_and_thresholds(candidate)
    correct_often(office, candidate, row["id"])
    check_lists(office, candidate, log_path)
    rename_and_join(invite(office, "c10@example.com", log_path))


with tempfile.TemporaryDirectory() as folder, serving(folder) as office:
    exercise(office, f"{folder}/log")
print_times()
