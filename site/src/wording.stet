// Phrases that several screens use.

pub fn marks(count: Int) -> Text { count.with_noun("mark", "marks") }

pub fn quiz_size(question_count: Int, full_marks: Int) -> Text {
  "{question_count.with_noun("question", "questions")} · {marks(full_marks)}"
}

pub fn question_heading(position: Size, worth: Int) -> Text {
  "Question {position + 1} · {marks(worth)}"
}
