#!/usr/bin/env python3
"""Overlaps a long reload with other requests, which a scene can't do since its work takes no time."""
import datetime
import os
import pathlib
import subprocess

from server import ask, connect, copy_sample, serving

BATCH = b"taps,t\n" + b"8101,2027-01-07T08:16:40\n" * 100


def all_at(stop):
    return b"results,t,100\n" + b"observed,2027-01-07,7-north-0800,%s\n" % stop * 100


def write_checks(name, rows):
    pathlib.Path(name).write_text("vehicle,checked_at,seconds_fast\n" + "".join(rows))


def main():
    copy_sample("data")
    days = [datetime.date(2024, 1, 1) + datetime.timedelta(n) for n in range(1000)]
    others = [f"{bus},{day}T04:00:00,5\n" for day in days for bus in range(1000)]
    write_checks("long.csv", ["8101,2027-01-07T04:00:00,90\n", *others])
    write_checks("short.csv", ["8101,2027-01-07T04:00:00,400\n"])

    with serving("data", stderr=subprocess.PIPE) as server:
        early, late = connect(), connect()

        os.replace("long.csv", "data/clocks.csv")
        early.send(b"reload,early")
        assert ask(late, BATCH) == all_at(b"MARKET,2")

        # The first reload is most likely still reading the long file, and mustn't undo the second.
        os.replace("short.csv", "data/clocks.csv")
        assert ask(late, b"reload,late") == b"reloaded,late,1\n"
        assert early.recv(65535) in (b"reloaded,early,1000001\n", b"reloaded,early,1\n")
        assert ask(late, BATCH) == all_at(b"STATION,1")

        os.remove("data/clocks.csv")
        assert ask(late, (b"reload,largest" + b"\nx" * 40000)[:65507]) == b"error,largest,bad_clocks\n"
        assert ask(late, BATCH) == all_at(b"STATION,1")
    assert "clocks.csv" in server.stderr.read()


if __name__ == "__main__":
    main()
