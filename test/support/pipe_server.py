"""A server that reads "go" lines from ./in.pipe, and exits if it reads anything else.

Usage: pipe_server.py WAY HABIT...    WAY is how it reads. It runs each habit once for each request.
"""
import os
import signal
import sys
import time


def kept_open():
    pipe = os.open("in.pipe", os.O_RDWR)
    while True:
        yield os.read(pipe, 3)


def reopened():
    while True:
        with open("in.pipe", "rb") as pipe:
            line = pipe.read()
        yield line


def leak(request):
    os.open("d/kept", os.O_RDWR | os.O_CREAT)


def hang(request):
    if request == 3:
        time.sleep(600)


def slow(request):
    time.sleep(0.5)


signal.alarm(600)  # It stops by itself, even if the program under test fails to stop it.
way, *habits = sys.argv[1:]
os.makedirs("d", exist_ok=True)
os.mkfifo("in.pipe")
for request, line in enumerate(globals()[way](), start=1):
    if line != b"go\n":
        sys.exit(f"request {request} was {line}")
    for habit in habits:
        globals()[habit](request)
