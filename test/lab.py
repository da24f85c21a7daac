# What the scripts share. They need the program's path in PROGRAM, a free port in PORT, and an empty
# database in DATABASE_URL.
import http.client
import json
import os
import socket
import subprocess
import time

PORT = int(os.environ["PORT"])
ADMIN = {"name": "root", "password": "the password of root"}
ROOT_ID = "(select id from st_member where name = 'root')"
PSQL = ["psql", os.environ["DATABASE_URL"]]
RUN = {"device": "sda", "block_size": 1, "alignment": 1, "bytes_per_second": 1, "lists": [[{"offset": 0, "length": 1}]]}


class Server:
    """Runs the built server for as long as a `with` block does."""

    def __enter__(self):
        self._start({})
        return self

    def __exit__(self, *_):
        self._kill()

    def restart(self, **settings):
        self._kill()
        self._start(settings)

    def peak_megabytes(self):
        with open(f"/proc/{self._process.pid}/status") as status:
            return next(int(line.split()[1]) for line in status if line.startswith("VmHWM:")) >> 10

    def _start(self, settings):
        """Waits until it's listening."""
        admin = {"ADMIN_NAME": ADMIN["name"], "ADMIN_PASSWORD": ADMIN["password"]}
        self._process = subprocess.Popen([os.environ["PROGRAM"]], env={**os.environ, **admin, **settings})
        while self._process.poll() is None:
            try:
                socket.create_connection(("127.0.0.1", PORT)).close()
                return
            except ConnectionRefusedError:
                time.sleep(0.05)
        raise AssertionError("the server didn't start")

    def _kill(self):
        self._process.kill()
        self._process.wait()


def call(method, path, token=None, body=None):
    """Returns the response's status and its text."""
    headers = {"Content-Type": "application/json"}
    if token:
        headers["Authorization"] = f"Bearer {token}"
    began = time.monotonic()
    connection = http.client.HTTPConnection("127.0.0.1", PORT, timeout=60)
    connection.request(method, path, body, headers)
    response = connection.getresponse()
    text = response.read().decode("utf-8-sig")
    connection.close()
    print(f"{method} {path}: {response.status} in {time.monotonic() - began:.2f} s")
    return response.status, text


def get(token, path):
    """Returns the text of a response that has to be 200."""
    status, text = call("GET", path, token)
    assert status == 200, text
    return text


def sign_in(login=ADMIN):
    """Returns the token of a new session."""
    return json.loads(call("POST", "/sessions", body=json.dumps(login))[1])["token"]


def record(token):
    """Returns the id of a new RUN."""
    status, text = call("POST", "/runs", token, json.dumps(RUN))
    assert status == 201, text
    return json.loads(text)["id"]


def execute(statement):
    subprocess.run([*PSQL, "-qc", statement], check=True)


def add_runs(ids, member=ROOT_ID, device="'sda'", block_size=1):
    """Saves a sound run for each id in a range, since sending each would take minutes.

    The other arguments are SQL, in which n is the run's id. That's also its throughput.
    """
    execute(f"""
        insert into run (
          id, member_id, device, block_size, alignment, bytes_per_second,
          list_count, segment_count, total_bytes, lists)
        select n, {member}, {device}, {block_size}, 1, n, 1, 1, 1, '[[{{"offset":0,"length":1}}]]'
        from generate_series({ids[0]}, {ids[-1]}) n
        """)


def add_widest_runs(ids):
    """They're on three devices with the longest names, and have two block sizes."""
    add_runs(ids, device="repeat(chr(66560), 199) || n % 3", block_size="512 << n % 2")


def add_reviewer(root, name):
    """Returns their name and password."""
    login = {"name": name, "password": f"the password of {name}"}
    invitee = {"name": name, "role": "reviewer", "admin_password": ADMIN["password"]}
    code = json.loads(call("POST", "/members", root, json.dumps(invitee))[1])["code"]
    assert call("POST", "/join", body=json.dumps({"code": code, "password": login["password"]}))[0] == 204
    return login


def make_dataset(token, name, **fields):
    """Returns the response's status and its JSON."""
    body = json.dumps({"name": name, **fields}, separators=(",", ":"))
    status, text = call("POST", "/datasets", token, body)
    return status, json.loads(text)


def ids_in(sheet):
    return [int(line.partition(",")[0]) for line in sheet.splitlines()[1:]]
