"""Makes one request of server.py, and fails unless it's answered."""
import socket

client = socket.socket(socket.AF_UNIX)
client.connect("app.sock")
raise SystemExit(client.recv(2) != b"ok")
