"""A server on ./app.sock that runs each request as Python, so that a test can say what it does.

In a request, `round` is how many times that same request has come.
"""
import collections
import itertools
import os
import signal
import socket

numbers = itertools.count()
held = collections.defaultdict(list)
pool = []


def open_file(path):
    return os.open(path, os.O_RDWR | os.O_CREAT)


def keep(prefix, count=1):
    """Opens files with new names."""
    for _ in range(count):
        path = f"{prefix}{next(numbers)}"
        held[prefix].append((open_file(path), path))


def close_oldest(prefix, count=1):
    for _ in range(count):
        descriptor, path = held[prefix].pop(0)
        os.close(descriptor)
        os.unlink(path)


def move_pool(round, folder="spool"):
    """Opens 200 files in round 1, and then renames one a round into old. A {} in the folder is the file's number."""
    if round == 1:
        for number in range(200):
            os.makedirs(folder.format(number), exist_ok=True)
            pool.append(f"{folder.format(number)}/pool{number}")
            open_file(pool[-1])
    elif pool:
        path = pool.pop(0)
        os.rename(path, f"old/{os.path.basename(path)}")


def bind(path):
    socket.create_server(path, family=socket.AF_UNIX).detach()


def delete_newest(prefix):
    os.unlink(held[prefix][-1][1])


signal.alarm(600)  # It stops by itself, even if the program under test fails to stop it.
for folder in ["d", "cache", "spool", "old"]:
    os.makedirs(folder, exist_ok=True)
listener = socket.create_server("app.sock", family=socket.AF_UNIX)
rounds = collections.Counter()
scope = dict(globals())
while True:
    with listener.accept()[0] as client:
        request = client.recv(4096)
        rounds[request] += 1
        scope["round"] = rounds[request]
        try:
            exec(request, scope)
        except AssertionError:
            continue
        client.sendall(b"ok")
