#!/usr/bin/env python3
"""Puts three years of monthly visits to 30 sites through the built server, and checks its labels,
its mail and a recheck of every item."""
import contextlib
import http.client
import json
import os
import re
import subprocess
import tempfile
import time
from concurrent.futures import ThreadPoolExecutor
from pathlib import Path

SITES, ITEMS, VISITS = 30, 80, 36
PASSWORD = "a long enough password"


class Client:
    def __init__(self, port):
        self.port, self.cookie = port, ""

    def call(self, export, **arguments):
        headers = {"content-type": "application/json", "cookie": self.cookie}
        with contextlib.closing(http.client.HTTPConnection("127.0.0.1", self.port, timeout=60)) as link:
            link.request("POST", f"/_calls/{export}", json.dumps(arguments), headers)
            reply = link.getresponse()
            body = reply.read()
        assert reply.status == 200, (export, reply.status, body)
        self.cookie = reply.getheader("set-cookie", self.cookie).split(";")[0]
        return json.loads(body)

    def sign_in(self, email):
        self.call("account/sign_in", email=email, password=PASSWORD)
        return self


def wait_for(log, pattern):
    for _ in range(600):
        if found := re.search(pattern, log.read_text()):
            return found
        time.sleep(0.1)
    raise TimeoutError(f"The server never logged {pattern}:\n{log.read_text()}")


@contextlib.contextmanager
def server():
    port = int(os.environ["PORT"])
    with tempfile.TemporaryDirectory() as folder:
        log = Path(folder, "log")
        settings = dict(DATA=f"{folder}/data", SMTP="log")
        settings.update(ADMIN_EMAIL="admin@example.com", ADMIN_PASSWORD=PASSWORD)
        with log.open("w") as output:
            process = subprocess.Popen(
                [os.environ["PROGRAM"]], env=os.environ | settings, stdout=output, stderr=output
            )
        try:
            wait_for(log, f"127.0.0.1:{port}")
            yield port, log
        finally:
            process.terminate()
            process.wait()


def invite(admin, log, name, role):
    admin.call("people/invite", name=name, email=f"{name}@example.com", role=role)
    code = wait_for(log, rf'(?s)to "{name}@example.com".*?/reset#([\w.-]+)')[1]
    Client(admin.port).call("reset/set_password", code=code, password=PASSWORD)
    return Client(admin.port).sign_in(f"{name}@example.com")


def finish(inspector, walk):
    lines = inspector.call("inspection/sheet", site_id=walk["site_id"])["lines"]
    marks = [dict(item_id=it["stop"]["item_id"], mark=it.get("mark"), rating=it.get("rating")) for it in lines]
    return inspector.call("inspection/finish", walk_id=walk, seen=marks)


def fail_everything(inspector, site, items):
    walk = inspector.call("inspection/start", site_id=site)
    for item in items:
        inspector.call("inspection/set_mark", item_id=item, walk_id=walk, mark="failed")
    inspector.call("inspection/rate", item_id=items[-1], walk_id=walk, rating="critical")
    finish(inspector, walk)


def recheck_everything(inspector, manager, site, items):
    for item in items:
        manager.call("fixes/record", site_id=site, item_id=item, last_failed_in=VISITS + 1, note="Mended")
    walk = inspector.call("inspection/start", site_id=site, kind="recheck")
    for item in items:
        inspector.call("inspection/set_mark", item_id=item, walk_id=walk, mark="passed")
    assert finish(inspector, walk) == VISITS + 2


def visit_for_years(inspector, site, items):
    """The first item always fails, the second fails every other time, and the third only at last."""
    for number in range(1, VISITS + 1):
        walk = inspector.call("inspection/start", site_id=site)
        for item, fails in zip(items, [True, number % 2 == 0, number == VISITS]):
            mark = "failed" if fails else "passed"
            inspector.call("inspection/set_mark", item_id=item, walk_id=walk, mark=mark)
        assert finish(inspector, walk) == number


def main():
    with server() as (port, log):
        admin = Client(port).sign_in("admin@example.com")
        ivy = invite(admin, log, "ivy", "inspector")
        mo = invite(admin, log, "mo", "manager")
        managers = [person["id"] for person in admin.call("people/list") if person["name"] == "mo"]

        area = admin.call("checklist/add_area", name="Hall")
        items = [admin.call("checklist/add_item", area_id=area, title=f"Item {n}") for n in range(ITEMS)]
        forms = [dict(name=f"Site {n}", manager_ids=managers) for n in range(SITES)]
        sites = [admin.call("site_setup/add", details=form) for form in forms]
        with ThreadPoolExecutor(6) as pool:
            list(pool.map(lambda site: visit_for_years(ivy, site, items), sites))

        started = time.monotonic()
        summaries = admin.call("sites/list")
        print(f"Listing the sites took {(time.monotonic() - started) * 1000:.0f} ms.")
        counts = dict(new=1, lingering=1, returned=1, failed_repairs=0, claimed=0, critical=0, late=0, check_due=0)
        assert [summary["counts"] for summary in summaries] == [counts] * SITES
        ranked = admin.call("repeats/by_site")
        returns = [[repeat["standing"]["returns"] for repeat in site["repeats"]] for site in ranked]
        assert returns == [[VISITS // 2 - 1]] * SITES

        for site in sites:
            fail_everything(ivy, site, items)
        rows = admin.call("faults/list")
        assert len(rows) == SITES * ITEMS
        assert [(row["site_id"], row["fault"]["item_id"]) for row in rows[:SITES]] == [
            (site, items[-1]) for site in sites
        ]
        for number in range(SITES):
            wait_for(log, f"Visit {VISITS + 1} to Site {number} found {ITEMS} failures")
        assert len(re.findall(r'to "mo@example.com": "Visit', log.read_text())) == SITES * (VISITS + 1)

        counted_from = [summary["last_full_visit"] for summary in admin.call("sites/list")]
        with ThreadPoolExecutor(6) as pool:
            list(pool.map(lambda site: recheck_everything(ivy, mo, site, items), sites))
        assert admin.call("faults/list") == []
        assert [summary["last_full_visit"] for summary in admin.call("sites/list")] == counted_from
        kinds = [visit["kind"] for visit in mo.call("reports/list", site_id=sites[0])]
        assert kinds == ["full"] * (VISITS + 1) + ["recheck"]


if __name__ == "__main__":
    main()
