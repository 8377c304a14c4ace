// How a question is laid out. A test can't see where a line of text starts, only how tall the text
// is. So these use a phone, and runs of spaces that are long enough to push a word onto a new row.
import calls { Seen }
import test_tabs { BrowserTab, css }
import server/scenarios { wait }
import ./appeals
import ./main { play }
import ./marking
import ./quiz { Content, Question }
import ./school { classroom, hand_in_all }
import ./stages

with scenarios

const long_indent: Text = " ".repeat(100)

fn asking(prompts: [Text]) -> Content {
  questions = List.filled_by(prompts.size, i => Question { id: i, prompt: prompts[i] })
  Content { title: "Code", questions }
}

fn heights(tab: BrowserTab, selector: Str) -> List<F64> {
  expect not tab.overflows_horizontally(css("html"))
  tab.bounding_boxes(css(selector)).map(box => box.height)
}

// The first text has one row, and the rest are measured against it.
fn rows(all: [F64]) -> List<Int> { all.map(it => (it / all[0]).round().to_int_clamped(0, 999)) }

test "a student sees a question's indentation, and a long line wraps" with test_tabs {
  play(() => {
    room = classroom()
    id = room.open_quiz(asking([
      "Why?",
      "if x:\n    a()\nb()",
      "if x:\n{long_indent}a()\nb()",
      "x".repeat(200),
    ]))
    tab = room.enroll("ann").open_tab("/papers/{id}")
    tab.resize(390, 800)
    shown = rows(heights(tab, ".prompt"))
    expect shown[..3] == [1, 3, 4] and shown[3] > 3
  })
}

// ## Any spacing, on every screen

table Line           | text: Text             | rows: Int {
  plain              | "a()"                  | 1
  indented           | "{long_indent}a()"     | 2
  tabbed             | "{"\t".repeat(20)}a()" | 2
  spaced_out         | "a{long_indent}b"      | 2
  after_a_blank_line | "\na()"                | 2
}

test "every screen that shows a question keeps its lines and spaces, and fits a phone"
    with test_tabs {
  set_time_limit(5m)
  var prompts: List<Text> = ["Why?"], expected: List<Int> = [1]
  for line in Line.all {
    prompts += [Text("{line.text}\nb()"), "if x:\n{line.text}"]
    expected += [line.rows + 1, line.rows + 1]
  }

  prompts.push("x".repeat(200))
  play(() => {
    room = classroom()
    (id, ann, bo) = (room.open_quiz(asking(prompts)), room.enroll("ann"), room.enroll("bo"))
    hand_in_all(ann, id, List.filled(prompts.size, "No"))
    (paper, unsent) = (ann.open_tab("/papers/{id}"), bo.open_tab("/papers/{id}"))
    teacher_tab = room.teacher.open_tab("/quizzes/{id}")
    for tab in [copy paper, copy unsent, copy teacher_tab] { tab.resize(390, 800) }
    for i in 0..prompts.size { unsent.type(css("#answer-{i}"), "No") }

    var screens = Map<Text, List<F64>>()
    screens["form"] = heights(paper, ".prompt")
    screens["questions"] = heights(teacher_tab, ".prompt")

    room.teacher.send(Server.stages.close(id))
    wait(5s)
    screens["being marked"] = heights(paper, ".prompt")
    screens["not handed in"] = heights(unsent, "dt")
    for i in 0..prompts.size {
      teacher_tab.visit("/quizzes/{id}/piles?question={i + 1}")
      screens.get_or_insert("piles", []).extend(heights(teacher_tab, ".prompt"))
      room.teacher.send(Server.marking.give_rest_zero(id, i, ["no"]))
    }

    room.teacher.send(Server.stages.release(id))
    for i in 0..prompts.size { ann.send(Server.appeals.file(id, i, Seen.of(0), "Why not?")) }
    wait(5s)
    screens["results"] = heights(paper, ".prompt")
    teacher_tab.visit("/quizzes/{id}/appeals")
    screens["appeals"] = heights(teacher_tab, ".prompt")
    teacher_tab.visit("/quizzes/{id}/results")
    screens["totals"] = heights(teacher_tab, ".tally p")

    shown = screens.map((screen, all) => (Text(screen), rows(all[..expected.size])))
    expect shown.filter(((_, found)) => found != expected) == []
  })
}
