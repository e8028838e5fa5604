"""A server that looks ready some time before it is. It makes ./reachable just before it really is.

Usage: slow_starter.py WAY    Clients reach it at ./door, which is a stream, seqpacket, dgram or fifo.
"""
import os
import socket
import sys
import time

way = sys.argv[1]
has_listener = way in ["stream", "seqpacket"]
lock = socket.socket(socket.AF_UNIX)
lock.bind(f"\0fdwatch-test-{os.getpid()}")  # This is a lock, which never listens.
if way != "fifo":
    door = socket.socket(socket.AF_UNIX, getattr(socket, "SOCK_" + way.upper()))
if has_listener:
    door.bind("door")

time.sleep(0.5)
open("reachable", "w").close()
if has_listener:
    door.listen()
elif way == "dgram":
    door.bind("door")
else:
    os.mkfifo("door")
    door = os.open("door", os.O_RDONLY | os.O_NONBLOCK)
time.sleep(600)
