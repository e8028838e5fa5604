"""A server that mishandles descriptors in the ways that its arguments name.

Usage: server.py HABIT...    It listens on ./app.sock, and runs each habit once for each request.
Some habits take the number of the request that they act at, as in crash=35.
"""
import os
import random
import resource
import select
import signal
import socket
import sys
import time

held = []
in_flight = []
after_answer = []
random.seed(1)


def open_in(folder, name):
    os.makedirs(folder, exist_ok=True)
    return os.open(os.path.join(folder, name), os.O_RDWR | os.O_CREAT)


def pool(request):
    if request <= 5:
        held.extend(open_in("pool", str(request)) for _ in range(4))


def cache(request):
    for _ in range(2):
        held.append(open_in("cache", "entry"))
        os.unlink("cache/entry")


def drip(request):
    if request % 10 == 0:
        held.append(open_in("spool", "dripped"))


def late(request):
    if request > 70:
        held.append(open_in("late", "kept"))


def speed_up(request):
    held.extend(open_in("d", "kept") for _ in range(1 if request < 89 else 30))


def flood(request):
    held.extend(open_in("d", "kept") for _ in range(25))


def huge_pool(request):
    if request <= 5:
        held.extend(open_in("pool", "kept") for _ in range(196))


def noise(request):
    while in_flight:
        os.close(in_flight.pop())
    in_flight.extend(open_in("spool", "busy") for _ in range(random.randrange(6)))


def careless(request):
    """Leaks until it can't, and then carries on without a word."""
    try:
        held.extend(open_in("hoard", "item") for _ in range(10))
    except OSError:
        pass


def everything(request):
    os.mkfifo(f"fifo-{request}")
    held.extend([
        open_in(f"jobs/{request}", "log"),
        open_in(os.fsdecode(b"odd\n\xff"), "name"),
        os.open(f"fifo-{request}", os.O_RDWR),
        os.open("jobs", os.O_RDONLY),
        os.open("/dev/null", os.O_RDONLY),
        os.pipe(),
        os.eventfd(0),
        os.memfd_create("scratch"),
        socket.socketpair(),
        socket.create_server(("127.0.0.1", 0)),
    ])


def log(request):
    os.write(2, b"served\n")


def crash(request, at):
    if request == at:
        os.kill(os.getpid(), signal.SIGKILL)


def orphan(request, at):
    """The first process dies, and leaves a worker to answer."""
    if request == at and os.fork():
        os.kill(os.getpid(), signal.SIGKILL)


def kill_parent(request, at):
    if request == at:
        os.kill(os.getppid(), signal.SIGKILL)


def crash_after(request, at):
    if request == at:
        after_answer.append(lambda: os.kill(os.getpid(), signal.SIGKILL))


def retire_after(request, at):
    if request == at:
        after_answer.append(sys.exit)


def deaf_after(request, at):
    """Closes its listening socket for good, and goes on running."""
    if request == at:
        after_answer.extend([listener.close, signal.pause])


def stop_admin(request, at):
    """Has the process in ./admin.pid exit during that request."""
    if request == at:
        with open("admin.pid") as file:
            admin = os.pidfd_open(int(file.read()))
        signal.pidfd_send_signal(admin, signal.SIGUSR1)
        select.select([admin], [], [])
        os.close(admin)


def stall(request, at):
    if request == at:
        open("stalled", "w").close()
        signal.pause()


def serve(listener, habits):
    for request in range(1, 1_000_000):
        with listener.accept()[0] as client:
            for habit in habits:
                name, *numbers = habit.split("=")
                globals()[name](request, *map(int, numbers))
            client.sendall(b"ok")
        for action in after_answer:
            action()


def detach():
    """Returns in a grandchild that has lost its parent, left the session and ignores SIGTERM."""
    if os.fork():
        os.wait()
        time.sleep(600)
        os._exit(0)
    os.setsid()
    if os.fork():
        os._exit(0)
    signal.signal(signal.SIGTERM, signal.SIG_IGN)
    signal.alarm(600)


def start_sandboxed_worker():
    if os.fork() == 0:
        resource.setrlimit(resource.RLIMIT_NOFILE, (0, 0))
        time.sleep(600)
        os._exit(0)


def supervise():
    """Returns in a worker, and in a new one whenever that ends."""
    while os.fork():
        os.wait()
    signal.alarm(600)


signal.alarm(600)  # It stops by itself, even if the program under test fails to stop it.
habits = sys.argv[1:]
if habits[:1] == ["restarted"]:  # Unlike with "supervised", only the child has the socket.
    supervise()
    habits = habits[1:]
if habits[:1] == ["holding"]:
    held.extend(open_in("early", "kept") for _ in range(int(habits[1])))
    habits = habits[2:]
if habits[:1] == ["sandboxed"]:
    start_sandboxed_worker()
    habits = habits[1:]
listener = socket.socket(socket.AF_UNIX)
if os.path.exists("app.sock"):
    os.unlink("app.sock")
listener.bind(os.path.abspath("app.sock"))
listener.listen()
if habits[:1] == ["detached"]:
    detach()
    habits = habits[1:]
if habits[:1] == ["supervised"]:
    supervise()
    habits = habits[1:]
serve(listener, habits)
