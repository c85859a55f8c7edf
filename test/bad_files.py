#!/usr/bin/env python3
"""Checks that a bad record stops the server from starting, and that it says where that is."""
import subprocess

from server import command, copy_sample


def expect_refusal(folder, where):
    refused = subprocess.run(command(folder), capture_output=True, text=True, timeout=120)
    assert refused.returncode == 2 and where in refused.stderr, refused


def main():
    copy_sample("bad_time")
    with open("bad_time/clocks.csv", "a") as file:
        file.write("8102,2027-01-07T04:00:00,0\n" * 200 + "8101,Thursday,0\n")
    expect_refusal("bad_time", '"clocks.csv", line 203:')

    copy_sample("bad_pickup")
    for pickup in ("4", "no"):
        with open("bad_pickup/stop_times.txt", "w") as file:
            file.write("trip_id,arrival_time,departure_time,stop_id,stop_sequence,pickup_type\n")
            file.write(f"n,8:00:00,,STATION,1,\nn,8:05:00,,MARKET,2,{pickup}\n")
        expect_refusal("bad_pickup", '"stop_times.txt", line 3:')


if __name__ == "__main__":
    main()
