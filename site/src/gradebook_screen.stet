// How the class did, by question and by student.
import browser
import csv
import icons { Icon }
import locale
import extra/data_table { DataTable }
import ../../src/gradebook { Gradebook, QuestionTally }
import ./quiz_frame { QuizFrame }

view GradebookScreen(id: Text) at "/quizzes/{id}/results" in QuizFrame {
  live found = await Server.gradebook.of_quiz(id)

  if @found is some(book) {
    <ClassFigures book={book}/>
    <GradeTable book={book}/>
  } else {
    <div class="empty">
      <Icon name={icons.eye_off}/>
      <p>
        "Names stay hidden until you release the results. You'll then see each student's total."
      </p>
    </div>
  }
}

view ClassFigures(book: Gradebook) {
  live totals = book.grades.filter_map(grade => grade.total)

  if @totals.min() is some(lowest) and @totals.max() is some(highest) {
    average = locale.number(F64(@totals.sum()) / F64(@totals.size), max_decimals: 1)
    <dl class="stats">
      <div><dt>"Average"</dt><dd>"{average} / {book.full_marks}"</dd></div>
      <div><dt>"Range"</dt><dd>"{lowest} to {highest}"</dd></div>
      <div><dt>"Handed in"</dt><dd>"{@totals.size} of {book.grades.size}"</dd></div>
    </dl>
    <h2>"Marks earned on each question"</h2>
    <ol class="list">
      for i, tally in book.questions key i { <TallyRow number={i + 1} tally={tally}/> }
    </ol>
  }
}

view TallyRow(number: Int, tally: QuestionTally) {
  live share = F64(tally.earned) / F64(tally.possible)

  <li class="tally">
    <div class="asked"><span>"{number}. "</span><p>{tally.prompt}</p></div>
    <span class="bar"><span style.width="{tally.earned * 100 / tally.possible}%"></span></span>
    <strong>{locale.percent(@share)}</strong>
  </li>
}

view GradeTable(book: Gradebook) {
  live columns = [
    data_table.column("name", "Student"),
    data_table.column("email", "Email"),
    data_table.column("total", "Total", numeric: true),
  ]
  live table = data_table.table(book.grades, grade => grade.id, @columns, default_sort: "name")

  <h2>"Each student's total"</h2>
  <DataTable table={@table} label="Totals" empty="Nobody is in this class.">
    view buttons() {
      <button on.click={Files.download(File([spreadsheet(book)], "{book.title}.csv"))}>
        <Icon name={icons.download}/>"Download"
      </button>
    }
    view cell(grade, field) {
      match (field, grade.total) {
        ("total", some(total)) => "{total} / {book.full_marks}"
        ("total", none) => <span class="muted">"Not handed in"</span>
        else => "{@table.cell_text(grade, field)}"
      }
    }
  </DataTable>
}

fn spreadsheet(book: Gradebook) -> Text {
  var sheet = csv.Writer.for_people(',', [:words, :words])
  sheet.write_row(["Student", "Email", "Total out of {book.full_marks}"])
  for grade in book.grades.sorted_by(grade => grade.name[..]) {
    sheet.write_row([grade.name, grade.email, grade.total.map(total => "{total}") else ""])
  }

  // Excel needs the byte-order mark to show accented names properly.
  "\u{feff}{sheet.take_text()}"
}
