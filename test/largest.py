#!/usr/bin/env python3
"""Runs the largest jobs that the quotas allow through the built server, over real sockets."""
import collections
import concurrent.futures
import os
import socket
import subprocess
import time

FEEDERS, EDITIONS, ENTRIES, FAULTS, SECTIONS = 64, 1_000, 100_000, 100_000, 1_000_000
MAX_LINE, MAX_SENT_AHEAD = 64 << 10, 24 << 20
PORT = int(os.environ["PORT"])


class Client:
    def __init__(self):
        self.socket = socket.create_connection(("127.0.0.1", PORT), timeout=120)
        self.replies = self.socket.makefile("r")

    def send(self, commands):
        self.socket.sendall("".join(command + "\n" for command in commands).encode())

    def ask(self, command):
        self.send([command])
        return self.replies.readline().rstrip("\n")

    def load(self, commands):
        self.send(commands)
        for command in commands:
            reply = self.replies.readline()
            assert reply == "ok\n", (command[:80], reply)

    def run(self):
        self.send(["run"])
        return self.read_events()

    def read_events(self):
        """Returns how many events there were of each kind, and each closed bundle's entries."""
        counts, closed = collections.Counter(), {}
        while (line := self.replies.readline()) != "ok\n":
            _, kind, name, *rest = line.split()
            counts[kind] += 1
            if kind == "closed":
                closed[name] = rest
        return counts, closed


def longest_names(letter, count):
    return [f"{letter}{number:031}" for number in range(count)]


feeders = longest_names("f", FEEDERS)
editions = longest_names("e", EDITIONS)


def ready_client(editions=editions):
    client = Client()
    client.load(["feeders " + " ".join(f"{feeder}:100" for feeder in feeders)])
    client.load([f"edition {edition} 6350 6450 {' '.join(feeders)}" for edition in editions])
    return client


def client_with_largest_job(entries, bundles):
    client = ready_client()
    kinds = ["miss", "silent-miss", "double"]
    lists = [f"bundle {bundles[i]} {entries[i]}:{editions[i % EDITIONS]}" for i in range(ENTRIES)]
    faults = [f"{kinds[i % 3]} {entries[i]} {feeders[i % FEEDERS]}" for i in range(FAULTS)]
    client.load(lists + faults)
    return client


def every_quota_at_once():
    entries, bundles = longest_names("r", ENTRIES), longest_names("b", ENTRIES)
    client = client_with_largest_job(entries, bundles)
    assert client.ask(f"edition more 100 100 {feeders[0]}") == f"error quota edition {EDITIONS}"
    assert client.ask(f"bundle more more:{editions[0]}") == f"error quota bundle {ENTRIES}"
    assert client.ask(f"miss {entries[0]} {feeders[0]}") == f"error quota fault {FAULTS}"

    # The server has to take in all of this while the run's events wait to be read.
    ahead = ["chain".ljust(1023)] * (MAX_SENT_AHEAD // 1024)
    client.send(["run"] + ahead)
    counts, closed = client.read_events()
    assert all(client.replies.readline() == "ok\n" for _ in ahead)
    assert counts["stitched"] == counts["closed"] == ENTRIES and counts["ejected"] == FAULTS
    assert closed == {bundle: [entry] for bundle, entry in zip(bundles, entries)}
    assert client.ask("step 1000000") == "ok"


def counts_after_every_step():
    """Going through the job's entries for each of these would take minutes."""
    client = client_with_largest_job(longest_names("r", ENTRIES), longest_names("b", ENTRIES))
    client.load([f"load {feeder} {SECTIONS}" for feeder in feeders])
    client.load([f"warn {feeder} {SECTIONS - ENTRIES}" for feeder in feeders])
    deadline = time.monotonic() + 60
    warnings, is_done = 0, False
    while not is_done:
        client.send(f"step\nhopper {feeder}" for feeder in feeders)
        latest = []
        for _ in feeders:
            warnings += client.read_events()[0]["low"]
            words = client.replies.readline().split()[1:]
            left, chain, stitched, wasted, needed = (int(word.split(":")[1]) for word in words)
            assert left + chain + stitched + wasted == SECTIONS
            latest.append((chain, stitched, needed))
        is_done = latest == [(0, ENTRIES, 0)] * FEEDERS
        assert time.monotonic() < deadline
    assert warnings == FEEDERS


def whole_mailing_switched():
    """Going through the queue for each of these would take minutes."""
    entries = longest_names("r", ENTRIES)
    client = ready_client(editions[1:])
    client.load([f"edition {editions[0]} 100 100 {feeders[-1]}"])
    client.load([f"bundle {entry} {entry}:{editions[1]}" for entry in entries])
    client.load([f"double {entry} {feeders[-1]}" for entry in entries])
    client.load([f"switch {entry} {editions[0]}" for entry in entries[:FEEDERS]])
    client.send([f"step {FEEDERS}"])
    assert client.read_events()[0]["started"] == FEEDERS

    deadline = time.monotonic() + 30
    for edition in [editions[2], editions[0]] * 2:
        client.load([f"switch {entry} {edition}" for entry in reversed(entries[FEEDERS:])])
        assert time.monotonic() < deadline
    assert client.ask(f"hopper {feeders[0]}").endswith(" needed:0")
    counts, closed = client.run()
    assert counts["ejected"] == FAULTS and closed == {entry: [entry] for entry in entries}
    assert client.ask(f"hopper {feeders[0]}").endswith(" stitched:0 wasted:0 needed:0")


def largest_bundles():
    client = Client()
    client.load(["feeders f:1", "edition e 1 1 f"])
    entries = [f"{number:05}" for number in range(ENTRIES)]
    lists = {f"b{start}": entries[start:start + 8190] for start in range(0, ENTRIES, 8190)}
    client.load([f"bundle {name} {':e '.join(listed)}:e" for name, listed in lists.items()])
    assert client.ask("bundle more more:e") == f"error quota entry {ENTRIES}"
    client.load(["edition twin 1 1 f"] + [f"switch {entry} twin" for entry in entries])
    assert client.ask("status b0") == "ok open " + " ".join(lists["b0"])
    assert client.run()[1] == lists


def client_with_longest_run():
    client = ready_client()
    client.load([f"bundle b ann:{editions[0]}"] + [f"double ann {feeders[-1]}"] * FAULTS)
    return client


def every_fault_on_one_copy():
    counts, closed = client_with_longest_run().run()
    assert counts["ejected"] == FAULTS and closed == {"b": ["ann"]}


def many_empty_steps():
    """An empty chain costs next to nothing to move, however far, and every step still counts."""
    client = ready_client()
    client.socket.settimeout(10)
    client.load(["step 1000000"] * 5000 + [f"bundle b ann:{editions[0]}"])
    assert client.ask("step") == "5000000001 started ann b"


def longest_unknown_commands():
    client = ready_client()
    client.load([f"bundle b ann:{editions[0]}"])
    line = b"\xff" * MAX_LINE + b"\n"
    count = MAX_SENT_AHEAD // len(line)
    client.socket.sendall(line * count)
    assert all(client.replies.readline() == "error unknown-command\n" for _ in range(count))
    assert client.run()[1] == {"b": ["ann"]}


def line_too_long_to_hold():
    """A gibibyte is over a connection's memory limit, so keeping this line would end the job."""
    client = ready_client()
    client.load([f"bundle b ann:{editions[0]}"])
    piece = b"run ".ljust(1 << 20)
    for _ in range(1024):
        client.socket.sendall(piece)
    assert client.ask("run") == "error line-too-long"
    assert client.ask("status b") == "ok open ann"
    assert client.run()[1] == {"b": ["ann"]}


def stop_during_a_long_run(server):
    """A client that keeps the chain moving holds up neither another client nor a shutdown."""
    busy = client_with_longest_run()
    busy.send(["step 1000000"] * 4000)
    assert busy.replies.readline() == "1 started ann b\n"
    assert Client().ask("chain") == "ok"
    server.terminate()
    assert server.wait(10) == 0


def main():
    command = [os.environ["PROGRAM"], "--listen", f"127.0.0.1:{PORT}"]
    server = subprocess.Popen(command, stdout=subprocess.PIPE)
    try:
        assert server.stdout.readline().startswith(b"listening on")
        jobs = [
            every_quota_at_once,
            counts_after_every_step,
            whole_mailing_switched,
            largest_bundles,
            every_fault_on_one_copy,
            many_empty_steps,
            longest_unknown_commands,
            line_too_long_to_hold,
        ]
        with concurrent.futures.ThreadPoolExecutor() as pool:
            list(pool.map(lambda job: job(), jobs))
        stop_during_a_long_run(server)
    finally:
        server.kill()


if __name__ == "__main__":
    main()
