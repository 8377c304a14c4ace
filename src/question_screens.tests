// How a question is laid out. A test can't see where a line of text starts, only how tall the text
// is. So these use a phone, and runs of spaces that are long enough to push a word onto a new row.
import calls { Seen }
import test_tabs { BrowserTab, css }
import server/scenarios
import ./drafting
import ./main { play }
import ./quiz { Content, Question }
import ./school { Classroom, classroom }
import ./stages

with scenarios

const long_indent: Text = " ".repeat(100)

fn open_quiz_of(room: Classroom, prompts: [Text]) -> Text {
  questions = List.filled_by(prompts.size, i => Question { id: i, prompt: prompts[i] })
  content = Content { title: "Code", questions }
  id = room.teacher.send(Server.drafting.add(room.id, content))
  room.teacher.send(Server.stages.open(id, Seen.of(content), none))
  id
}

fn heights(tab: BrowserTab, selector: Str) -> List<F64> {
  expect not tab.overflows_horizontally(css("html"))
  tab.bounding_boxes(css(selector)).map(box => box.height)
}

// The first text has one row, and the rest are measured against it.
fn rows(all: [F64]) -> List<Int> { all.map(it => (it / all[0]).round().to_int_clamped(0, 999)) }

test "a student sees a question's indentation, and a long line wraps" with test_tabs {
  play(() => {
    room = classroom()
    id = open_quiz_of(room, [
      "Why?",
      "if x:\n    a()\nb()",
      "if x:\n{long_indent}a()\nb()",
      "x".repeat(200),
    ])
    tab = room.enroll("ann").open_tab("/papers/{id}")
    tab.resize(390, 800)
    shown = rows(heights(tab, ".prompt"))
    expect shown[..3] == [1, 3, 4] and shown[3] > 3
  })
}
