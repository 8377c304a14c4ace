// Phrases that several screens use.
import locale

pub fn marks(count: Int) -> Text { count.with_noun("mark", "marks") }

pub fn quoted(answers: [Text]) -> Text { answers.map(it => "“{it}”").join(", ") }

pub fn quiz_size(question_count: Int, full_marks: Int) -> Text {
  "{question_count.with_noun("question", "questions")} · {marks(full_marks)}"
}

pub fn question_heading(position: Int, worth: Int) -> Text {
  "Question {position + 1} · {marks(worth)}"
}

pub fn open_until(deadline: Moment?) -> Text {
  if deadline is some(moment) {
    "Open until {locale.date_time(moment)}"
  } else {
    "Open, with no deadline"
  }
}
