"""What the scripts share: the built server, and people to call it."""
import json
import os
import re
import subprocess
import time
import urllib.error
import urllib.request
from contextlib import contextmanager
from pathlib import Path

URL, LOG, PASSWORD = os.environ["URL"].rstrip("/"), Path("server.log"), "a long password"


class Client:
    def __init__(self):
        self.opener = urllib.request.build_opener(
            urllib.request.HTTPCookieProcessor(), urllib.request.ProxyHandler({})
        )

    def call(self, export, **arguments):
        headers = {"content-type": "application/json", "origin": URL}
        request = urllib.request.Request(f"{URL}/_calls/{export}", json.dumps(arguments).encode(), headers)
        try:
            return json.load(self.opener.open(request, timeout=60))
        except urllib.error.HTTPError as refusal:
            raise AssertionError(f"{export}: {refusal.code} {refusal.read()}") from None


def wait_for(attempt):
    for _ in range(3000):
        if result := attempt():
            return result
        time.sleep(0.02)
    raise TimeoutError(LOG.read_text()[-2000:])


def is_serving():
    try:
        return Client().opener.open(f"{URL}/healthz", timeout=5)
    except OSError:
        return False


def new_student(number):
    student, email = Client(), f"student{number}@example.com"
    details = dict(name=f"Student {number}", email=email, password=PASSWORD)
    student.call("account/join", **details)
    mail = wait_for(lambda: re.search(rf"{email}.*?\b(\w{{4}}-\w{{4}}-\w{{4}})\b", LOG.read_text(), re.S))
    student.call("account/join", code=mail[1], **details)
    return student


def hand_in(student, quiz, answer):
    blank = student.call("papers/mine", id=quiz)["sheet"]
    filled = {"answers": [field | {"text": answer} for field in blank["answers"]]}
    student.call("papers/hand_in", id=quiz, change={"was": blank, "now": filled})


def as_seen(pile):
    wordings, comment = [part["wording"] for part in pile["parts"]], pile["parts"][0]["comment"]
    return {"id": pile["id"], "wordings": wordings, "points": pile.get("points"), "comment": comment}


def signed_in(name):
    client = Client()
    client.call("account/sign_in", email=f"{name}@example.com", password=PASSWORD)
    return client


@contextmanager
def running_server():
    settings = {"ADMIN_EMAIL": "admin@example.com", "ADMIN_PASSWORD": PASSWORD, "SMTP": "log"}
    with LOG.open("w") as log:
        server = subprocess.Popen([os.environ["PROGRAM"]], env=os.environ | settings, stdout=log, stderr=log)
    try:
        wait_for(is_serving)
        yield
    finally:
        server.terminate()
        server.wait()
