"""A server with a pool that fills and holds steady, and a cache that leaks."""
import os
import socket

os.makedirs("/tmp/fdwatch-demo/cache", exist_ok=True)
os.chdir("/tmp/fdwatch-demo")
if os.path.exists("app.sock"):
    os.unlink("app.sock")
listener = socket.socket(socket.AF_UNIX)
listener.bind(os.path.abspath("app.sock"))
listener.listen()

pool, cache = [], []
while True:
    with listener.accept()[0] as client:
        if len(pool) < 16:
            pool.append(open("database", "a"))
        for name in ["cache/page", "cache/index"]:
            cache.append(open(name, "w"))
            os.unlink(name)  # The bug: the file is evicted, but never closed.
        client.sendall(b"ok")
