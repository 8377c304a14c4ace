#!/usr/bin/env python3
"""Starts the built server on data that was saved before piles could be joined.

before_joins.zip is that version's store. Its admin has released one quiz to student0 to student3,
with one ruling and one open appeal. AS_BEFORE is what that version sent each of them.
"""
from pathlib import Path
from zipfile import ZipFile

from served import as_seen, running_server, signed_in

RULING = {"cause": "correction", "from": 0, "to": 1, "reason": "Close", "at": "2027-01-08T10:24:34.786Z"}
FIELDS = ["text", "points", "comment", "rulings", "standing"]
AS_BEFORE = [
    ["Paris", 2, "Good", [], "full_marks"],
    ["Paris.", 0, "", [], "may_appeal"],
    ["Pariss", 1, "", [RULING], "may_appeal"],
    ["Lyon", 0, "", [], {"waiting": "It was once."}],
]


def results(quiz):
    papers = [signed_in(f"student{i}").call("papers/mine", id=quiz) for i in range(4)]
    return [[paper["results"]["answers"][0][field] for field in FIELDS] for paper in papers]


def piles(teacher, quiz):
    shown = teacher.call("marking/desk", id=quiz)["questions"][0]["piles"]
    return {"+".join(part["wording"] for part in pile["parts"]): pile for pile in shown}


def marks(teacher, quiz):
    return {name: pile["points"] for name, pile in piles(teacher, quiz).items()}


ZipFile(Path(__file__).with_name("before_joins.zip")).extractall("data")
with running_server():
    teacher = signed_in("admin")
    quiz = teacher.call("home/taught")[0]["quizzes"][0]["id"]
    assert results(quiz) == AS_BEFORE
    assert marks(teacher, quiz) == {"lyon": 0, "paris": 2, "paris.": 0, "pariss": 1}
    [hearing] = teacher.call("hearings/list", id=quiz)
    assert hearing["argument"] == "It was once." and hearing.get("ruling") is None

    shown = piles(teacher, quiz)
    assert shown["pariss"]["parts"][0]["rulings"] == [RULING] and hearing["pile"] == shown["lyon"]
    picked = [as_seen(shown["paris"]), as_seen(shown["paris."])]
    teacher.call("joins/after_release", id=quiz, seen=picked, reason="Same")

with running_server():
    assert marks(signed_in("admin"), quiz) == {"lyon": 0, "paris+paris.": 2, "pariss": 1}
    first, raised, *rest = results(quiz)
    assert raised[1] == 2 and [first, *rest] == AS_BEFORE[:1] + AS_BEFORE[2:]
