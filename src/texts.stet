// The things that people type, and their limits. A form shows the message after each `where`.

pub type UserName = Text
  where not it.is_blank() and it.char_count() <= 100, "Enter a name of up to 100 characters."

pub type Title = Text
  where not it.is_blank() and it.char_count() <= 80, "Enter a name of up to 80 characters."

pub type Prompt = Text
  where not it.is_blank() and it.char_count() <= 1_000,
    "Enter a question of up to 1,000 characters."

pub type AnswerText = Text where it.char_count() <= 200, "Keep the answer to 200 characters."
pub type Comment = Text where it.char_count() <= 300, "Keep the comment to 300 characters."

pub type Reason = Text
  where not it.is_blank() and it.char_count() <= 300, "Give a reason, in up to 300 characters."
