"""Makes one request of the demo server."""
import socket

client = socket.socket(socket.AF_UNIX)
client.connect("/tmp/fdwatch-demo/app.sock")
raise SystemExit(client.recv(2) != b"ok")
