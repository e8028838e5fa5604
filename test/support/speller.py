"""Binds sockets by paths that are drawn at random, and opens a file by the same path for each.

It works below ./top, and makes ./done once all of its workers are idle.
"""
import os
import random
import socket
import time

random.seed(1)
start = os.getcwd()
odd = os.fsdecode(b"o d'\xff$x")
folders = [f"{start}/top/{name}" for name in ["a", "a/b", "a/b/-c", odd]]
for folder in folders:
    os.makedirs(folder)
for at, folder in enumerate(folders):
    os.symlink(os.path.relpath(folders[at - 1], folder), f"{folder}/near")
    os.symlink(folders[at - 2], f"{folder}/far")


def draw_path(name):
    path = random.choice(["", "", "./", random.choice(folders) + "/"])
    for _ in range(random.randrange(4)):
        steps = [step for step in ["b", "-c", odd, "near", "far", ".", ".."] if os.path.isdir(path + step)]
        step = random.choice(steps)
        if f"{os.path.realpath(path + step)}/".startswith(f"{start}/top/"):
            path += step + random.choice(["/", "//"])
    return path + name


def idle(ready):
    os.close(ready)
    time.sleep(600)
    os._exit(0)


all_ready, ready = os.pipe()
for worker in range(60):
    os.chdir(random.choice(folders))
    path = draw_path("same")
    if os.path.exists(path + ".file"):
        path += str(worker)
    open(path + ".file", "w").close()
    if os.fork():
        continue
    listener = socket.create_server(path, family=socket.AF_UNIX)
    client = socket.socket(socket.AF_UNIX)
    client.connect(path)
    files = [open(path + ".file") for _ in range(2)]
    if worker % 2:
        connection = listener.accept()
    elif os.fork():
        files.pop().close()
    else:
        # This one inherits the listener, and accepts from another folder.
        os.chdir("/")
        connection = listener.accept()
    idle(ready)

os.close(ready)
os.read(all_ready, 1)
open(f"{start}/done", "w").close()
time.sleep(600)
