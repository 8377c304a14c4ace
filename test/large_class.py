#!/usr/bin/env python3
"""Takes the built server through the longest quiz that it allows, with a large class.

Everyone joins from one address, as a school does, and every answer is as long as it may be.
"""
import time
from concurrent.futures import ThreadPoolExecutor

from served import as_seen, hand_in, new_student, running_server, signed_in

STUDENTS, QUESTIONS = 120, 50


def timed(client, export, **arguments):
    start = time.monotonic()
    result = client.call(export, **arguments)
    print(f"{export} took {time.monotonic() - start:.2f} s")
    return result


def run_quiz():
    teacher = signed_in("admin")
    class_id = teacher.call("classes/add", name="Lecture")
    code = teacher.call("classes/roster", id=class_id)["code"]
    questions = [{"id": i, "prompt": "?" * 1000, "worth": 9} for i in range(QUESTIONS)]
    content = {"title": "Final", "questions": questions}
    quiz = teacher.call("drafting/add", class_id=class_id, content=content)
    teacher.call("stages/open", id=quiz, seen=content)

    # The students answer in pairs, and one of each pair uses capitals.
    def sit_quiz(number):
        student = new_student(number)
        student.call("home/join", code=code)
        hand_in(student, quiz, f"{number // 2:03}" + "éÉ"[number % 2] * 197)

    with ThreadPoolExecutor(4) as pool:
        list(pool.map(sit_quiz, range(STUDENTS)))

    teacher.call("stages/close", id=quiz)
    for i, question in enumerate(timed(teacher, "marking/desk", id=quiz)["questions"]):
        piles = question["piles"]
        assert [pile["size"] for pile in piles] == [2] * (STUDENTS // 2)
        teacher.call("marking/give", pile=piles[0]["id"], points=9)
        wordings = [pile["id"]["wording"] for pile in piles]
        teacher.call("marking/give_rest_zero", id=quiz, question=i, wordings=wordings)

    def piles_of(question):
        return teacher.call("marking/desk", id=quiz)["questions"][question]["piles"]

    # All the first question's wrong answers become one pile, with the longest comment.
    teacher.call("marking/set_comment", pile=piles_of(0)[1]["id"], change={"was": "", "now": "😀" * 300})
    timed(teacher, "joins/before_release", id=quiz, seen=[as_seen(pile) for pile in piles_of(0)[1:]])
    timed(teacher, "marking/give", pile=piles_of(0)[0]["id"], points=0)

    timed(teacher, "stages/release", id=quiz)
    grades = timed(teacher, "gradebook/of_quiz", id=quiz)["grades"]
    scorers = {grade["name"]: grade["total"] for grade in grades if grade["total"] > 0}
    assert len(grades) == STUDENTS and scorers == {"Student 0": 450, "Student 1": 450}

    # Joining that to the right answer raises everyone, and a pair who leave keep their mark.
    timed(teacher, "joins/after_release", id=quiz, seen=[as_seen(pile) for pile in piles_of(0)], reason="😀" * 300)
    [joined] = piles_of(0)
    timed(teacher, "joins/separate", seen=as_seen(joined), wording=joined["parts"][-1]["wording"])
    timed(teacher, "rulings/correct", pile=joined["id"], seen=9, points=8, reason="😀" * 300)
    totals = sorted(grade["total"] for grade in teacher.call("gradebook/of_quiz", id=quiz)["grades"])
    assert totals == [8] * (STUDENTS - 4) + [9, 9, 449, 449]

    # Full marks reaches the first question's joined pile, and all the second's separate ones.
    for i, question in enumerate(teacher.call("marking/desk", id=quiz)["questions"][:2]):
        timed(teacher, "rulings/give_full_marks", id=quiz, question=i, seen=question["revision"], reason="😀" * 300)

    totals = sorted(grade["total"] for grade in teacher.call("gradebook/of_quiz", id=quiz)["grades"])
    assert totals == [18] * (STUDENTS - 2) + [450, 450]


with running_server():
    run_quiz()
