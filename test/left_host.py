#!/usr/bin/env python3
# Has a left host flood the built server, on all of its cores, while its member signs it out.
import json
import threading
from concurrent.futures import ThreadPoolExecutor

from lab import ADMIN, RUN, Server, call, get, sign_in

CONNECTIONS = 24
FLOODS = [
    ("DELETE", "/sessions/others", None),
    ("POST", "/runs", json.dumps(RUN)),
    ("POST", "/password", json.dumps({"old_password": "a wrong guess", "new_password": "a better password"})),
]


def check_signed_out_during(method, path, body):
    left, answered, stop = sign_in(), threading.Semaphore(0), threading.Event()

    def flood():
        while not stop.is_set():
            call(method, path, left, body)
            answered.release()

    with ThreadPoolExecutor(CONNECTIONS) as pool:
        clients = [pool.submit(flood) for _ in range(CONNECTIONS)]
        try:
            assert all(answered.acquire(timeout=60) for _ in range(200))
            status, text = call("POST", "/sessions", body=json.dumps({**ADMIN, "sign_out_others": True}))
            assert status == 201, text
            assert call("GET", "/sessions", left)[0] == 401
        finally:
            stop.set()

    for client in clients:
        client.result()
    sessions = get(json.loads(text)["token"], "/sessions")
    assert len(json.loads(sessions)["items"]) == 1, sessions


with Server():
    for request in FLOODS:
        check_signed_out_during(*request)
