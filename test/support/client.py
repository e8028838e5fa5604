"""Makes one request at ./app.sock, waits for the server to hang up, and fails unless it answered.

Usage: client.py [REQUEST]    Only scripted_server.py reads what a request says.
"""
import _socket  # This loads in a fraction of socket's time, and a run has hundreds of requests.
import sys

client = _socket.socket(_socket.AF_UNIX)
client.connect("app.sock")
for request in sys.argv[1:]:
    client.sendall(request.encode())
raise SystemExit(client.recv(3, _socket.MSG_WAITALL) != b"ok")
