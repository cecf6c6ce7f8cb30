#!/usr/bin/env python3
# Runs the built server on real sockets and files. Its path is in PROGRAM, and a free port in PORT.
import http.client
import json
import os
import socket
import subprocess
import time

PORT = int(os.environ["PORT"])
ADMIN = {"name": "admin", "password": "a long password"}


def start():
    """Starts the server, and waits until it's listening."""
    settings = {"ADMIN_NAME": ADMIN["name"], "ADMIN_PASSWORD": ADMIN["password"]}
    with open("server.log", "a") as log:
        server = subprocess.Popen([os.environ["PROGRAM"]], env=os.environ | settings, stderr=log)
    while server.poll() is None:
        try:
            socket.create_connection(("127.0.0.1", PORT)).close()
            return server
        except ConnectionRefusedError:
            time.sleep(0.05)
    raise AssertionError("the server didn't start")


def call(token, method, path, body=None, status=200):
    """Returns the JSON of a reply, which has to have this status."""
    headers = {"Content-Type": "application/json"}
    if token:
        headers["Authorization"] = f"Bearer {token}"
    connection = http.client.HTTPConnection("127.0.0.1", PORT, timeout=60)
    connection.request(method, path, None if body is None else json.dumps(body), headers)
    response = connection.getresponse()
    text = response.read()
    connection.close()
    assert response.status == status, (method, path, response.status, text)
    return json.loads(text) if text else None


server = start()
try:
    control = call(None, "POST", "/login", ADMIN)["token"]
    call(control, "POST", "/neighborhoods", {"name": "Hill"}, 201)

    server.kill()
    server.wait()
    server = start()
    call(control, "POST", "/neighborhoods", {"name": "Hill"}, 409)

    server.terminate()
    assert server.wait(20) == 0
finally:
    server.kill()
