#!/usr/bin/env python3
"""Simulates an agency, and asks the built server about taps whose true trip and stop are known.

The buses run late, skip stops, loop and work past midnight, through the night that the clocks go
back. Their readers drift, and some of their door logs have holes. For a larger run, set BUSES and
DAYS, from an empty folder:

    BUSES=1000 DAYS=7 PORT=7400 PROGRAM=$PROJECT/tmp/main $PROJECT/test/agency.py

A larger agency has enough buses that are suddenly a whole trip late to tip the figures, and
README.md says that the server takes those to have missed a trip. So a larger run doesn't score the
rest of such a bus's day, which it finds from the simulation alone. The default run scores every tap.
"""
import contextlib
import csv
import datetime
import math
import os
import random
import time
import zoneinfo
from collections import Counter, defaultdict, namedtuple

from server import ask, connect, serving

DEFAULT_BUSES, DEFAULT_DAYS = 100, 3
ZONE = zoneinfo.ZoneInfo("America/Toronto")
FIRST_DAY = datetime.date(2026, 10, 30)

# Each route is the stops of the trips that it takes turns at, numbered along one street.
ROUTES = [
    [list(range(25)), list(range(24, -1, -1))],  # there and back
    [[0, 1, 2, 3, 4, 5, 6, 4, 3, 7, 8, 9], [9, 8, 7, 2, 1, 0]],  # with a loop
    [[0, 1, 2, 3, 4, 5, 6, 7, 8, 0]],  # a circuit
]

Opening = namedtuple("Opening", "opened closed trip stop sequence")
Tap = namedtuple("Tap", "bus shown truth is_logged is_scored")


def stamp(seconds):
    return datetime.datetime.fromtimestamp(seconds, ZONE).isoformat()


def origin(day):
    return int(datetime.datetime.combine(day, datetime.time(12), ZONE).timestamp()) - 12 * 3600


def position(rng, stop, error_meters=0):
    north = 300 * stop + rng.uniform(-error_meters, error_meters)
    east = rng.uniform(-error_meters, error_meters)
    return f"{45 + north / 111195:.6f}", f"{-75 + east / 111195 / math.cos(math.radians(45)):.6f}"


def plan_block(rng, bus):
    """Returns a day's trips for a bus, each as its id and its stops with their times."""
    route, trips, now = ROUTES[bus % len(ROUTES)], [], 6 * 3600 + rng.randrange(1800)
    while now < 26 * 3600:
        stops = route[len(trips) % len(route)]
        trips.append((f"{bus}-{len(trips)}", [(stop, now + 90 * i) for i, stop in enumerate(stops)]))
        now += 90 * (len(stops) - 1) + rng.choice([0, 180, 600])
    return trips


def drive(rng, trips, start):
    """Yields each opening that people board at."""
    now = start + trips[0][1][0][1] - 300
    for trip, stops in trips:
        for index, (stop, due) in enumerate(stops[:-1]):
            if index == 0 or rng.random() < 0.6:
                closed = now + rng.randint(12, 40)
                yield Opening(now, closed, trip, stop, index + 1)
                now = closed
            if index == 0:
                now = max(now, start + due)
            is_held_up = rng.random() < 0.005
            now += rng.randint(45, 110) + (rng.randint(300, 1200) if is_held_up else 0)


def suddenly_a_trip_late(trips, start, log):
    """Returns when the bus first seems to leave on time for a later trip than its own, having lost
    over ten minutes since its last logged opening. That's infinity if it never does."""
    stops_of = dict(trips)

    def delay(opening):
        return opening.closed - start - stops_of[opening.trip][opening.sequence - 1][1]

    def is_on_time(at, stop, among):
        return any(stop == where and abs(start + due - at) <= 120 for where, due in among)

    for before, opening, after in zip([None, *log], log, log[1:]):
        if before and delay(opening) <= delay(before) + 600:
            continue
        for _, stops in trips[list(stops_of).index(opening.trip) + 1:]:
            leaves_on_time = is_on_time(opening.closed, opening.stop, stops[:1])
            if leaves_on_time and is_on_time(after.opened, after.stop, stops[1:]):
                return opening.opened
    return math.inf


def write_records(rng, buses, days):
    """Writes the data folder. Returns each bus's taps in order, and the buses with steady readers."""
    files = []

    def writer(name, header):
        files.append(open(name, "w", buffering=1 << 20))
        files[-1].write(header + "\n")
        return csv.writer(files[-1])

    writer("agency.txt", "agency_timezone").writerow([ZONE.key])
    writer("stops.txt", "stop_id,stop_lat,stop_lon").writerows((s, *position(rng, s)) for s in range(25))
    stop_times = writer("stop_times.txt", "trip_id,arrival_time,departure_time,stop_id,stop_sequence")
    assignments = writer("assignments.csv", "service_day,vehicle,trip_id")
    clocks = writer("clocks.csv", "vehicle,checked_at,seconds_fast")
    doors = writer("doors.csv", "vehicle,opened,closed,lat,lon")
    is_larger = buses > DEFAULT_BUSES or days > DEFAULT_DAYS
    taps, steady_buses, began = [], set(), origin(FIRST_DAY)
    for bus in range(buses):
        trips = plan_block(rng, bus)
        for trip, stops in trips:
            for index, (stop, due) in enumerate(stops):
                text = f"{due // 3600}:{due // 60 % 60:02}:{due % 60:02}"
                stop_times.writerow([trip, text, text, stop, index + 1])

        offset, drift = rng.randint(-600, 600), rng.randint(-40, 40)
        if abs(drift) < 15:
            steady_buses.add(bus)
        for after in (0, days + 1):
            clocks.writerow([bus, stamp(began + after * 86400), offset + after * drift])

        has_holes = bus % 4 == 0
        for day in (FIRST_DAY + datetime.timedelta(after) for after in range(days)):
            assignments.writerows((day, bus, trip) for trip, _ in trips)
            log, boardings = [], []
            for opening in drive(rng, trips, origin(day)):
                is_logged = not has_holes or rng.random() < 0.8
                if is_logged:
                    log.append(opening)
                    place = position(rng, opening.stop, 25)
                    doors.writerow([bus, stamp(opening.opened), stamp(opening.closed), *place])
                if rng.random() < 0.3:
                    boardings.append((rng.randint(opening.opened, opening.closed), opening, is_logged))

            scored_until = suddenly_a_trip_late(trips, origin(day), log) if is_larger else math.inf
            for at, opening, is_logged in boardings:
                shown = at + offset + round(drift * (at - began) / 86400)
                truth = [str(day), opening.trip, str(opening.stop), str(opening.sequence)]
                taps.append(Tap(bus, shown, truth, is_logged, at < scored_until))
    for file in files:
        file.close()
    return taps, steady_buses


def send_taps(client, first_line, taps):
    """Returns the cells of each line of the reply."""
    request = "\n".join([first_line] + [f"{tap.bus},{stamp(tap.shown)}" for tap in taps])
    return csv.reader(ask(client, request.encode()).decode().splitlines())


def ask_batch(client, batch_id, taps):
    header, *results = send_taps(client, f"taps,{batch_id}", taps)
    assert header == ["results", str(batch_id), str(len(taps))] and len(results) == len(taps), header
    return results


def ask_all(client, taps):
    return [r for at in range(0, len(taps), 100) for r in ask_batch(client, at, taps[at:at + 100])]


def check_rules(taps, results):
    furthest = {}
    for tap, (basis, *match) in zip(taps, results):
        if not tap.is_scored and [basis, *match] == ["unmatched", "not_in_service"]:
            continue
        assert basis in ("observed", "inferred"), (tap, basis, match)
        day, trip, _, sequence = match
        assert day == tap.truth[0], (tap, match)
        assert int(sequence) >= furthest.get((day, trip), 0), (tap, match)
        furthest[day, trip] = int(sequence)
        assert tap.is_logged or basis == "inferred", (tap, match)


def check_accuracy(taps, results):
    scored = [(tap, result) for tap, result in zip(taps, results) if tap.is_scored]
    print(f"scored: {len(scored) / len(taps):.1%} of {len(taps)} taps")
    assert len(scored) >= 0.98 * len(taps)

    def share(is_logged, is_right):
        found = [is_right(tap, result) for tap, result in scored if tap.is_logged == is_logged]
        return sum(found) / len(found)

    exact = share(True, lambda tap, result: result == ["observed", *tap.truth])
    right_trip = share(False, lambda tap, result: result[2] == tap.truth[1])
    right_stop = share(False, lambda tap, result: result[1:] == tap.truth)
    at_terminal = [
        result[2] == tap.truth[1]
        for tap, result in scored
        if not tap.is_logged and tap.truth[3] == "1"
    ]
    print(f"unlogged at a terminal: {sum(at_terminal) / len(at_terminal):.1%} right trip")
    print(f"logged: {exact:.3%} exact; unlogged: {right_trip:.1%} right trip, {right_stop:.1%} right stop")

    # A hold-up that's as long as a loop can look just like skipping that loop's stops.
    assert exact >= 0.999 and right_trip >= 0.85


def judge(client, taps):
    """Returns the cells of the finding for one bus's taps."""
    header, finding = send_taps(client, "clock,c", taps)
    assert header == ["clocks", "c", "1", "0"], header
    return finding


def reload(client, rows):
    with open("clocks.csv", "w") as file:
        file.write("vehicle,checked_at,seconds_fast\n" + "".join(rows))
    assert ask(client, b"reload,r") == b"reloaded,r,%d\n" % len(rows)


def recover_clocks(rng, client, taps, steady_buses):
    """Drops every check, and finds the first day's errors again from 100 of each bus's taps."""
    by_bus = defaultdict(list)
    for tap in taps:
        if tap.truth[0] == str(FIRST_DAY):
            by_bus[tap.bus].append(tap)
    samples = [rng.sample(own, min(100, len(own))) for own in by_bus.values()]

    # One error can't describe a reader that drifts much within the day, even if its checks are right.
    steady = [sample for sample in samples if sample[0].bus in steady_buses]
    assert all(judge(client, sample)[0] == "ok" for sample in steady)

    reload(client, [])
    began = time.monotonic()
    findings = [judge(client, sample) for sample in samples]
    print(f"judged in {time.monotonic() - began:.2f} s:", Counter(finding[0] for finding in findings))
    drifted = [finding for finding in findings if finding[0] == "drifted"]
    reload(client, [f"{bus},{at},{error}\n" for _, bus, _, _, error, *ends in drifted for at in ends])
    for sample, finding in zip(samples, findings):
        assert judge(client, sample) == ["ok", *finding[1:5]], finding

    def exact_share(chosen):
        logged = [tap for sample in chosen for tap in sample if tap.is_logged and tap.is_scored]
        results = ask_all(client, logged)
        return sum(result == ["observed", *tap.truth] for tap, result in zip(logged, results)) / len(logged)

    print(f"by the suggested checks: {exact_share(samples):.3%} exact, or {exact_share(steady):.3%} if steady")
    assert exact_share(steady) >= 0.999


def mark_stops(rng):
    """Adds pickup_type to the timetable, and returns the stops of each trip that still take riders."""
    with open("stop_times.txt") as file:
        header, *rows = csv.reader(file)
    rows = [[*row, rng.choice(["", "0", "2", "3"] + ["1"] * 6)] for row in rows]
    with open("stop_times.txt", "w") as file:
        csv.writer(file).writerows([[*header, "pickup_type"], *rng.sample(rows, len(rows))])
    boarding = defaultdict(dict)
    for trip, _, _, stop, sequence, pickup in rows:
        if pickup != "1":
            boarding[trip][int(sequence)] = stop
    return boarding


def moved(result, boarding):
    """Returns what a result becomes once the stops are marked."""
    if result[0] == "unmatched":
        return result
    _, day, trip, _, sequence = result
    stops = boarding[trip]
    if not stops or int(sequence) in stops:
        return result
    to = max((number for number in stops if number < int(sequence)), default=min(stops))

    # Openings are at least 45 seconds apart here, so the doors weren't open at the new stop.
    return ["inferred", day, trip, stops[to], str(to)]


@contextlib.contextmanager
def asking():
    """Runs the server on this folder, and yields a socket that's connected to it."""
    began = time.monotonic()
    with serving("."):
        print(f"loaded in {time.monotonic() - began:.1f} s")
        yield connect()


def main():
    rng = random.Random(7)
    buses, days = int(os.environ.get("BUSES", DEFAULT_BUSES)), int(os.environ.get("DAYS", DEFAULT_DAYS))
    taps, steady_buses = write_records(rng, buses, days)
    with asking() as client:
        results = ask_all(client, taps)
        check_rules(taps, results)
        check_accuracy(taps, results)

        with open("clocks.csv") as file:
            _, *true_checks = file
        recover_clocks(rng, client, taps, steady_buses)
        reload(client, true_checks)
        assert results == ask_all(client, taps)

    boarding = mark_stops(rng)
    with asking() as client:
        assert ask_all(client, taps) == [moved(result, boarding) for result in results]


if __name__ == "__main__":
    main()
