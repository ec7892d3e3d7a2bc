#!/usr/bin/env python3
"""A command that's cut off by the end of its connection gets no reply.

This is a script because a simulated client can't close just its sending side.
"""
import os
import socket
import subprocess

PORT = int(os.environ["PORT"])
SETUP = [
    "feeders a:100 b:200 c:300",
    "edition n 290 310 a b",
    "edition s 390 410 a c",
    "edition all 590 610 a b c",
    "bundle k x:n",
]

command = [os.environ["PROGRAM"], "--listen", f"127.0.0.1:{PORT}"]
server = subprocess.Popen(command, stdout=subprocess.PIPE)
try:
    assert server.stdout.readline().startswith(b"listening on")
    client = socket.create_connection(("127.0.0.1", PORT), timeout=30)
    client.sendall("\n".join(SETUP + ["run"]).encode())
    client.shutdown(socket.SHUT_WR)
    assert client.makefile("r").read() == "ok\n" * len(SETUP)
finally:
    server.kill()
