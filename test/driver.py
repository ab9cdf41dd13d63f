"""What the scripts need to run the built server and call it."""
import contextlib
import http.client
import itertools
import json
import os
import shutil
import subprocess
import time

MAX_REFERENCES = 20_000
MAX_EARLIER = 20_000  # versions
filler_numbers = itertools.count()


class Member:
    def __init__(self, name):
        self.connection = http.client.HTTPConnection("127.0.0.1", int(os.environ["PORT"]))
        self.headers = {"content-type": "application/json"}
        token = self.call("POST", "/join", {"name": name, "password": "a long password"})["token"]
        self.headers["authorization"] = f"Bearer {token}"

    def send(self, method, path, body=None, key=None):
        headers = {**self.headers, "idempotency-key": key} if key else self.headers
        self.connection.request(method, path, body and json.dumps(body), headers)
        response = self.connection.getresponse()
        data = response.read()
        return response.status, json.loads(data) if data else None

    def call(self, method, path, body=None, status=None, key=None):
        got, reply = self.send(method, path, body, key)
        assert got == status if status else got < 300, (method, path, got, str(reply)[:200])
        return reply

    def create(self, title, texts, status=None, private=False):
        paragraphs = [{"name": f"p{i}", "text": t, "private": private} for i, t in enumerate(texts)]
        reply = self.call("POST", "/notes", {"title": title, "paragraphs": paragraphs}, status)
        return reply if status else f"/notes/{reply['id']}"

    def write(self, note, name, text, private=False, status=None):
        body = {"text": text, "private": private}
        return self.call("PUT", f"{note}/paragraphs/{name}", body, status)

    def use_up_references(self, title, text):
        """Writes a text with one link or embed as often as the quota allows. Returns the notes."""
        return [self.create(f"{title} {i}", [text] * 200) for i in range(MAX_REFERENCES // 200)]

    def listed(self, path, field):
        """Yields each item of a list, from all its pages."""
        cursor = ""
        while cursor is not None:
            page = self.call("GET", f"{path}?limit=200&from={cursor}")
            yield from page[field]
            cursor = page["next"]

    def changes(self):
        """The note, the paragraph and the `how` of each change in the inbox, newest first."""
        events = [it["event"] for it in self.listed("/inbox", "notices") if it["event"]["type"] == "changed"]
        return [(f"/notes/{it['note']['id']}", it["paragraph"], it["how"]) for it in events]


def reconnect(members):
    """The server may have dropped their connections as idle, or been restarted."""
    for member in members:
        member.connection.close()


def make_crowd(numbers, text):
    """A member for each number, whose whole quota goes on this embed or quote, in "Reply 0 0" and so on."""
    crowd = []
    for n in numbers:
        crowd.append(Member(f"embedder{n}"))
        crowd[-1].use_up_references(f"Reply {n}", text)
    return crowd


def longest_text(number):
    return f"{number:05} " + "x" * 7_994


def fill(member):
    """Adds smaller and smaller notes, until there's no room for even an empty one. Returns them."""
    notes = []
    for count in (200, 20, 2, 0):
        paragraphs = [{"name": f"p{i}", "text": "x" * 8_000, "private": True} for i in range(count)]
        status = 201
        while status == 201:
            note = {"title": f"Filler {next(filler_numbers)}", "paragraphs": paragraphs}
            status, reply = member.send("POST", "/notes", note)
            if status == 201:
                notes.append(f"/notes/{reply['id']}")
    assert status == 507, (status, reply)
    return notes


def wait_until(is_done):
    deadline = time.monotonic() + 120
    while not is_done():
        assert time.monotonic() < deadline
        time.sleep(0.2)


def timed(label, action):
    start = time.monotonic()
    result = action()
    print(f"{time.monotonic() - start:6.3f} s  {label}", flush=True)
    return result


@contextlib.contextmanager
def running_server(**settings):
    """It's killed at the end, and the next one starts on the same data."""
    env = {**os.environ, **settings}
    server = subprocess.Popen([env["PROGRAM"]], stdout=subprocess.PIPE, stderr=open("log", "a"), env=env)
    try:
        assert server.stdout.readline(), "the server didn't start: " + open("log").read()[-500:]
        yield
    finally:
        server.kill()
        server.wait()


@contextlib.contextmanager
def server_on_copy(**settings):
    """Runs on a copy of the data, which is then thrown away."""
    copy = shutil.copytree(os.environ.get("DATA", "data"), os.path.abspath("copy"))
    with running_server(DATA=copy, **settings):
        yield
    shutil.rmtree(copy)
