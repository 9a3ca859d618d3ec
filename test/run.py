#!/usr/bin/env python3
"""Runs the built server on real sockets and files, with its mail going to its log."""
import http.client
import json
import os
import queue
import re
import subprocess
import threading

EMAIL = "ann@example.com"
codes = queue.Queue()


def collect_codes(log):
    for line in log:
        if found := re.search(r"Code: ([\w-]+)", line):
            codes.put(found[1])


def start():
    env = {**os.environ, "SMTP": "log", "MAIL_FROM": "club@example.com"}
    server = subprocess.Popen(
        [os.environ["PROGRAM"]], env=env, text=True, stdout=subprocess.PIPE, stderr=subprocess.PIPE
    )
    assert server.stdout.readline(), server.stderr.read()
    threading.Thread(target=collect_codes, args=[server.stderr], daemon=True).start()
    return server


def send(token, method, path, body=None):
    connection = http.client.HTTPConnection("127.0.0.1", int(os.environ["PORT"]), timeout=60)
    headers = {"content-type": "application/json"}
    if token:
        headers["authorization"] = f"Bearer {token}"
    connection.request(method, path, None if body is None else json.dumps(body), headers)
    return connection.getresponse()


def call(token, method, path, body=None, status=200):
    with send(token, method, path, body) as response:
        text = response.read()
        assert response.status == status, (method, path, response.status, text)
        return json.loads(text) if text else None


def join_and_recover_password():
    call(None, "POST", "/join-code", {"name": EMAIL}, 202)
    form = {"name": EMAIL, "password": "a forgotten password", "code": codes.get(timeout=30)}
    call(None, "POST", "/join", form, 201)
    call(None, "POST", "/forgot", {"name": EMAIL}, 202)
    password = "a new long password"
    call(None, "POST", "/reset", {"code": codes.get(timeout=30), "password": password}, 204)
    return call(None, "POST", "/login", {"name": EMAIL, "password": password})["token"]


server = start()
try:
    ann = join_and_recover_password()
    call(ann, "POST", "/venues", {"name": "Rink"}, 201)
    server.terminate()
    assert server.wait(timeout=30) == 0
finally:
    server.kill()
