"""Sends its argument to step_server.py, waits for that to hang up, and fails unless it answered."""
import _socket  # This loads in a fraction of socket's time, and a run has hundreds of steps.
import sys

client = _socket.socket(_socket.AF_UNIX)
client.connect("app.sock")
client.sendall(sys.argv[1].encode())
raise SystemExit(client.recv(3, _socket.MSG_WAITALL) != b"ok")
