#!/usr/bin/env python3
"""Sends the largest datagrams that UDP allows, and asks for the largest replies."""
from server import ask, connect, copy_sample, serving

LARGEST = 65507


def clock_request(vehicle):
    return b"clock,a\n%s,2027-01-07T08:00:00" % vehicle


def main():
    copy_sample("data")
    with serving("data"):
        client = connect()

        # The last byte is read, and so is a header that comes at the very end.
        padded = b"taps,largest\n".ljust(LARGEST - 1, b"\n") + b"x"
        assert ask(client, padded) == b"results,largest,1\nunmatched,bad_tap\n"
        padded = b"\xef\xbb\xbf" + b"taps,last\nx".rjust(LARGEST - 3, b"\n")
        assert ask(client, padded) == b"results,last,1\nunmatched,bad_tap\n"

        most = (b"taps,most" + b"\nx" * 40000)[:LARGEST]
        assert ask(client, most) == b"error,most,too_many_taps,100\n"

        # A finding repeats its vehicle's name, so the reply can outgrow a datagram.
        name = b"9" * 65475
        assert ask(client, clock_request(name)) == b"clocks,a,1,0\nunknown_vehicle,%s,1\n" % name
        assert ask(client, clock_request(b"9" * 65479)) == b"error,a,too_many_taps,100\n"


if __name__ == "__main__":
    main()
