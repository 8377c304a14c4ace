#!/usr/bin/env python3
"""Takes the built server through the longest quiz that it allows, with a large class.

Everyone joins from one address, as a school does, and every answer is as long as it may be.
"""
import json
import os
import re
import subprocess
import time
import urllib.error
import urllib.request
from concurrent.futures import ThreadPoolExecutor
from pathlib import Path

STUDENTS, QUESTIONS, PASSWORD = 120, 50, "a long password"
URL, LOG = os.environ["URL"].rstrip("/"), Path("server.log")


class Client:
    def __init__(self):
        self.opener = urllib.request.build_opener(
            urllib.request.HTTPCookieProcessor(), urllib.request.ProxyHandler({})
        )

    def call(self, export, **arguments):
        headers = {"content-type": "application/json", "origin": URL}
        request = urllib.request.Request(f"{URL}/_calls/{export}", json.dumps(arguments).encode(), headers)
        try:
            return json.load(self.opener.open(request, timeout=60))
        except urllib.error.HTTPError as refusal:
            raise AssertionError(f"{export}: {refusal.code} {refusal.read()}") from None


def wait_for(attempt):
    for _ in range(3000):
        if result := attempt():
            return result
        time.sleep(0.02)
    raise TimeoutError(LOG.read_text()[-2000:])


def is_serving():
    try:
        return Client().opener.open(f"{URL}/healthz", timeout=5)
    except OSError:
        return False


def new_student(number):
    student, email = Client(), f"student{number}@example.com"
    details = dict(name=f"Student {number}", email=email, password=PASSWORD)
    student.call("account/join", **details)
    mail = wait_for(lambda: re.search(rf"{email}.*?\b(\w{{4}}-\w{{4}}-\w{{4}})\b", LOG.read_text(), re.S))
    student.call("account/join", code=mail[1], **details)
    return student


def hand_in(student, quiz, answer):
    blank = student.call("papers/mine", id=quiz)["sheet"]
    filled = {"answers": [{"question": i, "text": answer} for i in range(QUESTIONS)]}
    student.call("papers/hand_in", id=quiz, change={"was": blank, "now": filled})


def timed(client, export, **arguments):
    start = time.monotonic()
    result = client.call(export, **arguments)
    print(f"{export} took {time.monotonic() - start:.2f} s")
    return result


def run_quiz():
    teacher = Client()
    teacher.call("account/sign_in", email="admin@example.com", password=PASSWORD)
    class_id = teacher.call("classes/add", name="Lecture")
    code = teacher.call("classes/roster", id=class_id)["code"]
    questions = [{"id": i, "prompt": "?" * 1000, "worth": 9} for i in range(QUESTIONS)]
    content = {"title": "Final", "questions": questions}
    quiz = teacher.call("drafting/add", class_id=class_id, content=content)
    teacher.call("stages/open", id=quiz, seen=content)

    # The students answer in pairs, and one of each pair uses capitals.
    def sit_quiz(number):
        student = new_student(number)
        student.call("home/join", code=code)
        hand_in(student, quiz, f"{number // 2:03}" + "éÉ"[number % 2] * 197)

    with ThreadPoolExecutor(4) as pool:
        list(pool.map(sit_quiz, range(STUDENTS)))

    teacher.call("stages/close", id=quiz)
    for i, question in enumerate(timed(teacher, "marking/desk", id=quiz)["questions"]):
        piles = question["piles"]
        assert [pile["size"] for pile in piles] == [2] * (STUDENTS // 2)
        teacher.call("marking/give", pile=piles[0]["id"], points=9)
        wordings = [pile["id"]["wording"] for pile in piles]
        teacher.call("marking/give_rest_zero", id=quiz, question=i, wordings=wordings)

    timed(teacher, "stages/release", id=quiz)
    grades = timed(teacher, "gradebook/of_quiz", id=quiz)["grades"]
    scorers = {grade["name"]: grade["total"] for grade in grades if grade["total"] > 0}
    assert len(grades) == STUDENTS and scorers == {"Student 0": 450, "Student 1": 450}


settings = {"ADMIN_EMAIL": "admin@example.com", "ADMIN_PASSWORD": PASSWORD, "SMTP": "log"}
with LOG.open("w") as log:
    server = subprocess.Popen([os.environ["PROGRAM"]], env=os.environ | settings, stdout=log, stderr=log)
try:
    wait_for(is_serving)
    run_quiz()
finally:
    server.terminate()
    server.wait()
