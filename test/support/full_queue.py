"""Fills a queue with 200 tasks and 199 swaps for its first place, and then accepts one.

Before the swaps, an edit of the first task puts the other 199 back. After them, a hold lapses 199
swaps, a release puts 199 tasks back, and then all 200 are put on hold. In another such
queue, finishing the first task and starting the next lapses 198 swaps.
"""
import json
import os
import re
import socket
import subprocess
import tempfile
import time
import urllib.request
import uuid

LARGEST = dict(title="t" * 120, hours=200, note="n" * 1000)


def wait_for(find):
    for _ in range(300):
        if found := find():
            return found
        time.sleep(0.1)
    raise TimeoutError


class Person:
    def __init__(self, port, log, name):
        self.site = f"http://127.0.0.1:{port}"
        self.opener = urllib.request.build_opener(
            urllib.request.ProxyHandler({}), urllib.request.HTTPCookieProcessor()
        )
        details = dict(name=name, email=f"{name}@example.com", password="a-long-password")
        log.read()
        self.call("account/join", **details, code=None)
        code = wait_for(lambda: re.search(r"mail: +(\w{4}-\w{4}-\w{4})", log.read()))
        self.call("account/join", **details, code=code[1])

    def call(self, export, **arguments):
        headers = {
            "content-type": "application/json",
            "origin": self.site,
            "idempotency-key": str(uuid.uuid4()),
        }
        body = json.dumps(arguments).encode()
        request = urllib.request.Request(f"{self.site}/_calls/{export}", body, headers)
        try:
            return json.load(self.opener.open(request, timeout=30))
        except urllib.error.HTTPError as refusal:
            raise AssertionError(f"{export}: {refusal.code} {refusal.read()}") from None


def open_queue(sam, ann, bo):
    queue = dict(queue_id=sam.call("queues/create", zone="Europe/Berlin", name="Office"))
    for manager in (ann, bo):
        manager.call("team/ask_to_join", **queue)
    for member in sam.call("team/list", **queue)["waiting"]:
        sam.call("team/let_in", **queue, manager_id=member["id"])
    return queue


def fill_queue(sam, ann, bo):
    queue = open_queue(sam, ann, bo)
    first, *rest = [it.call("places/add", **queue, details=LARGEST) for it in [ann] + [bo] * 199]
    short = {**LARGEST, "hours": 1}
    for was, now in [(LARGEST, short), (short, LARGEST)]:
        ann.call("places/revise", **queue, task_id=first, change=dict(was=was, now=now))
    line = sam.call("history/activity", **queue, before="")["happenings"][0]["text"]
    assert line.endswith("from 1 h to 200 h, which put back bo (199 tasks)")

    for task in rest:
        preview = bo.call("swap_lists/preview", **queue, wanted_id=first, offered_id=task)
        bo.call("swaps/propose", **queue, seen=preview["effect"], reason="")

    began = time.monotonic()
    swaps = ann.call("swap_lists/open", **queue)["open"]
    print(f"Listing {len(swaps)} swaps took {time.monotonic() - began:.2f} s.")
    assert len(swaps) == 199

    ann.call("swaps/accept", **queue, swap_id=swaps[-1]["id"], seen=swaps[-1]["effect"])
    order = [entry["id"] for entry in sam.call("board/show", **queue)["entries"]]
    assert order == [rest[-1], *rest[:-1], first]
    assert ann.call("swap_lists/open", **queue)["open"] == []
    hold_full_queue(sam, ann, bo, queue, order)


def hold_full_queue(sam, ann, bo, queue, order):
    # Ann has the last place and Bo the rest, until she wins the first back.
    def propose(manager, offered, wanted):
        preview = manager.call("swap_lists/preview", **queue, wanted_id=wanted, offered_id=offered)
        manager.call("swaps/propose", **queue, seen=preview["effect"], reason="")

    propose(ann, order[-1], order[0])
    [swap] = bo.call("swap_lists/open", **queue)["open"]
    bo.call("swaps/accept", **queue, swap_id=swap["id"], seen=swap["effect"])
    first, *rest = [order[-1], *order[1:-1], order[0]]
    for task in rest:
        propose(bo, task, first)

    began = time.monotonic()
    sam.call("desk/hold", **queue, task_id=first, reason="r" * 200)
    held_at = time.monotonic()
    assert ann.call("swap_lists/open", **queue)["open"] == []
    hold = sam.call("board/show", **queue)["entries"][0]["hold"]
    releasing_at = time.monotonic()
    ann.call("desk/release", **queue, task_id=first, hold_id=hold["id"])
    releasing = time.monotonic() - releasing_at
    print(f"Holding took {held_at - began:.3f} s, and releasing {releasing:.3f} s.")
    line = sam.call("history/activity", **queue, before="")["happenings"][0]["text"]
    assert line.endswith("which put back bo (199 tasks)")

    for task in [first, *rest]:
        sam.call("desk/hold", **queue, task_id=task, reason="r" * 200)
    entries = sam.call("board/show", **queue)["entries"]
    assert [it["id"] for it in entries] == [first, *rest]
    assert all(it["hold"] and not it.get("finishes") for it in entries)


def finish_and_start_in_full_queue(sam, ann, bo):
    queue = open_queue(sam, ann, bo)
    first, *rest = [it.call("places/add", **queue, details=LARGEST) for it in [bo] * 2 + [ann] * 198]
    sam.call("desk/start", **queue, task_id=first, seen=LARGEST)
    for task in rest[1:]:
        preview = ann.call("swap_lists/preview", **queue, wanted_id=rest[0], offered_id=task)
        ann.call("swaps/propose", **queue, seen=preview["effect"], reason="")

    began = time.monotonic()
    sam.call("desk/finish_and_start", **queue, task_id=first, next_id=rest[0], seen=LARGEST)
    print(f"Finishing and starting took {time.monotonic() - began:.3f} s.")
    entries = sam.call("board/show", **queue)["entries"]
    assert [it["id"] for it in entries] == rest and entries[0]["is_worked_on"]
    assert bo.call("swap_lists/open", **queue)["open"] == []


def is_listening(port):
    with socket.socket() as probe:
        return probe.connect_ex(("127.0.0.1", port)) == 0


def main():
    with socket.create_server(("127.0.0.1", 0)) as spare:
        port = spare.getsockname()[1]
    with tempfile.TemporaryDirectory() as folder, open(f"{folder}/log", "w") as output:
        settings = {**os.environ, "PORT": str(port), "DATA": f"{folder}/data", "SMTP": "log"}
        server = subprocess.Popen(os.environ["PROGRAM"], env=settings, stdout=output, stderr=output)
        try:
            wait_for(lambda: is_listening(port))
            with open(output.name) as log:
                people = [Person(port, log, name) for name in ("sam", "ann", "bo")]
            fill_queue(*people)
            finish_and_start_in_full_queue(*people)
        finally:
            server.kill()
            server.wait()


main()
