"""Runs the built server for the scripts beside this file, which start in an empty folder."""
import contextlib
import os
import pathlib
import shutil
import socket
import subprocess

ADDRESS = ("127.0.0.1", int(os.environ["PORT"]))


def copy_sample(folder):
    shutil.copytree(pathlib.Path(__file__).parent.parent / "sample", folder)


def command(folder):
    return [os.environ["PROGRAM"], "--listen", "%s:%d" % ADDRESS, "--data", folder]


@contextlib.contextmanager
def serving(folder, stderr=None):
    """Yields the server's process once it's listening, and checks that it stops cleanly."""
    server = subprocess.Popen(command(folder), stdout=subprocess.PIPE, stderr=stderr, text=True)
    try:
        assert server.stdout.readline().startswith("listening"), "the server didn't start"
        yield server
        server.terminate()
        assert server.wait(20) == 0
    finally:
        server.kill()


def connect():
    client = socket.socket(socket.AF_INET, socket.SOCK_DGRAM)
    client.settimeout(30)
    client.connect(ADDRESS)
    return client


def ask(client, request):
    client.send(request)
    return client.recv(65535)
