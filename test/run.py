#!/usr/bin/env python3
"""Drives the built server over real sockets. PROGRAM is its path, and PORT is a free port."""
import os
import socket
import subprocess

PORT = int(os.environ["PORT"])


class Server:
    def __enter__(self):
        command = [os.environ["PROGRAM"], "--listen", f"127.0.0.1:{PORT}"]
        self.process = subprocess.Popen(command, stdout=subprocess.PIPE)
        assert self.process.stdout.readline().startswith(b"listening on")
        return self

    def __exit__(self, *_):
        self.process.terminate()
        assert self.process.wait(30) == 0


class Grader:
    def __init__(self):
        self.socket = socket.create_connection(("127.0.0.1", PORT), timeout=60)
        self.lines = self.socket.makefile()
        assert self.reply()[1].startswith("OK ")

    def reply(self):
        """Returns the next reply's rows, each split into words, and its last line."""
        rows = []
        while (line := self.lines.readline()).startswith(" "):
            rows.append(line.split())
        return rows, line.strip()

    def ask(self, line):
        self.socket.sendall(f"{line}\r\n".encode())
        return self.reply()

    def ok(self, line):
        rows, last = self.ask(line)
        assert last.startswith("OK "), (line, last)
        return rows


with Server():
    Grader().ok("ADD p1 t1 10.4 round peacock good")

with Server():
    assert Grader().ask("PEARL p1")[1] == "OK p1 t1 10.4 round peacock good loose"
