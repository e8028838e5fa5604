"""A server whose sessions give their files back, and whose uploads and searches don't."""
import itertools
import os
import socket

os.makedirs("/tmp/fdwatch-demo/data", exist_ok=True)
os.chdir("/tmp/fdwatch-demo")
if os.path.exists("sessions.sock"):
    os.unlink("sessions.sock")
listener = socket.create_server(os.path.abspath("sessions.sock"), family=socket.AF_UNIX)

numbers = itertools.count(1)


def open_files(name, count):
    return [os.open(f"data/{name}-{next(numbers)}", os.O_CREAT, 0o644) for _ in range(count)]


while True:
    with listener.accept()[0] as client:
        request = client.recv(16)
        if request == b"login":
            session = open_files("session", 3)
        elif request == b"upload":
            open_files("upload", 2)  # The bugs: nothing closes these, or the query's file.
        elif request == b"search":
            open_files("query", 1)
        elif request == b"logout":
            for descriptor in session:
                os.close(descriptor)
        client.sendall(b"ok")
