"""A large server that leaks nothing and is never still.

It has 200 workers with 100 descriptors each, and another that opens files and forks without pause.
"""
import os
import signal
import socket
import time

os.mkdir("data")
held = [os.open("data/held", os.O_RDWR | os.O_CREAT) for _ in range(100)]
for _ in range(199):
    if os.fork() == 0:
        time.sleep(600)
        os._exit(0)

signal.alarm(600)
listener = socket.socket(socket.AF_UNIX)
listener.bind("app.sock")
listener.listen()
while True:
    scratch = [os.open("/dev/null", os.O_RDONLY) for _ in range(5)]
    if os.fork() == 0:
        time.sleep(0.002)
        os._exit(0)
    os.wait()
    for descriptor in scratch:
        os.close(descriptor)
    time.sleep(0.01)
