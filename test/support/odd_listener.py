"""A server that listens in an unusual way.

Usage: odd_listener.py WAY
"""
import ctypes
import os
import signal
import socket
import sys
import threading


def listen(path):
    return socket.create_server(path, family=socket.AF_UNIX)


def answer(listener, keep):
    held = []
    while True:
        client = listener.accept()[0]
        client.sendall(b"ok")
        if keep:
            client.shutdown(socket.SHUT_WR)
            held.append(client)
        else:
            client.close()


def renamed():
    os.mkdir("run")
    listener = listen("run/tmp")
    os.rename("run/tmp", "run/app.sock")
    os.symlink("run/app.sock", "app.sock")
    answer(listener, keep=False)


def in_subfolder():
    os.chdir("srv")
    answer(listen("cache/app.sock"), keep=True)


def moved_on():
    os.chdir("srv")
    listener = listen("cache/app.sock")
    os.chdir("..")
    answer(listener, keep=True)


def bare_name():
    answer(listen("app.sock"), keep=True)


def datagrams():
    door = socket.socket(socket.AF_UNIX, socket.SOCK_DGRAM)
    door.bind("app.sock")
    while True:
        door.recv(100)


def in_thread():
    """The main thread exits, and another keeps every connection."""
    threading.Thread(target=answer, args=(listen("app.sock"), True)).start()
    ctypes.CDLL(None).pthread_exit(None)


def as_admin():
    """It listens on a socket of its own, makes ./admin.pid, and exits with 0 at SIGUSR1."""
    signal.signal(signal.SIGUSR1, lambda *_: os._exit(0))
    with listen("admin.sock"):
        with open("admin.pid", "w") as file:
            file.write(str(os.getpid()))
        signal.pause()


signal.alarm(600)  # It stops by itself, even if the program under test fails to stop it.
globals()[sys.argv[1]]()
