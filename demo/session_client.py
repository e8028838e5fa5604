"""Asks the session server to login, upload, search or logout."""
import socket
import sys

client = socket.socket(socket.AF_UNIX)
client.connect("/tmp/fdwatch-demo/sessions.sock")
client.sendall(sys.argv[1].encode())
raise SystemExit(client.recv(2) != b"ok")
