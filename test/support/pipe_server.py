"""A server that reads "go" lines from ./in.pipe, and exits if it reads anything else.

Usage: pipe_server.py WAY HABIT...    WAY is how it reads. It runs each habit once for each request.
"""
import os
import signal
import socket
import sys
import time


def idle_socket():
    return socket.create_server(f"idle-{os.getpid()}.sock", family=socket.AF_UNIX)


def kept_open():
    pipe = os.open("in.pipe", os.O_RDWR)
    while True:
        yield os.read(pipe, 3)


def from_input():
    """Its shell has opened the pipe."""
    yield from sys.stdin.buffer


def reopened():
    while True:
        with open("in.pipe", "rb") as pipe:
            line = pipe.read()
        yield line


def opened_late():
    """It has no descriptor for the pipe until the first request comes, so a socket shows it's ready."""
    with idle_socket():
        pipe = open("in.pipe", "rb")
    os.open("in.pipe", os.O_WRONLY)
    yield from pipe


def polled():
    pipe = open(os.open("in.pipe", os.O_RDONLY | os.O_NONBLOCK), "rb", buffering=0)
    while True:
        time.sleep(0.05)
        if line := pipe.read(3):
            yield line


def in_worker():
    """The parent has the pipe too, and never reads it."""
    pipe = os.open("in.pipe", os.O_RDWR)
    if os.fork():
        os.wait()
        return
    signal.alarm(600)
    while True:
        yield os.read(pipe, 3)


def beside_busy_worker():
    """Another process, which doesn't have the pipe, keeps reading something else."""
    if os.fork():
        yield from kept_open()
    signal.alarm(600)
    zeros = os.open("/dev/zero", os.O_RDONLY)
    while os.read(zeros, 1):
        time.sleep(0.005)


def beside_idle_doors():
    """It also has a socket and a second pipe, where nothing ever comes."""
    os.mkfifo(f"idle-{os.getpid()}.pipe")
    os.open(f"idle-{os.getpid()}.pipe", os.O_RDWR)
    with idle_socket():
        yield from kept_open()


def leak(request):
    os.open("d/kept", os.O_RDWR | os.O_CREAT)


def hang(request):
    if request == 3:
        time.sleep(600)


def crash(request):
    if request == 10:
        os.kill(os.getpid(), signal.SIGSEGV)


def slow(request):
    time.sleep(0.5)


signal.alarm(600)  # It stops by itself, even if the program under test fails to stop it.
way, *habits = sys.argv[1:]
os.makedirs("d", exist_ok=True)
if way != "from_input":
    os.mkfifo("in.pipe")
for request, line in enumerate(globals()[way](), start=1):
    if line != b"go\n":
        sys.exit(f"request {request} was {line}")
    for habit in habits:
        globals()[habit](request)
