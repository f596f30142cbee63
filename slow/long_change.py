#!/usr/bin/env python3
"""Answers that arrive during a long change of spec wait for it, and the other copy of the server
doesn't measure those programs again. It takes a minute, and needs psql, PROGRAM, PORT and an empty
database in DATABASE_URL."""
import os, subprocess, sys, time

os.environ.update(ITEMS="40", METER_SLOTS="32")
sys.path.insert(0, os.path.join(os.path.dirname(__file__), "..", "test"))
import archive


class SlowMeter(archive.Meter):
    def do_POST(self):
        time.sleep(4)
        super().do_POST()


def story():
    archive.enter_spec(archive.Limits(-2300, 1000, 500))
    archive.add_items(list(archive.stored))
    strict = archive.Limits(0, 0, 0)
    spec = archive.enter_spec(strict)
    time.sleep(2)
    long_change = "begin; lock table item in exclusive mode; select pg_sleep(45); commit"
    subprocess.run(["psql", os.environ["DATABASE_URL"], "-c", long_change], check=True, stdout=subprocess.DEVNULL)
    archive.check_verdicts(spec, strict)
    assert sorted(archive.orders) == sorted(archive.stored), "each program is measured once"


archive.run(story, SlowMeter)
