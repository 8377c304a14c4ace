// A class's code and its students, for its teacher.
import browser
import editing { Draft }
import icons { Icon }
import extra/data_table { DataTable }
import widgets/dialog
import widgets/toasts
import ../../src/classes { Roster, Student }
import ./layout { BackLink, Field, FormButtons, FormDialog, Shell }

view ClassScreen(id: Text) at "/classes/{id}" in Shell {
  live roster = await Server.classes.roster(id)
  var is_renaming = false

  <title>{@roster.name}</title>
  <header>
    <hgroup><BackLink/><h1>{@roster.name}</h1></hgroup>
    <button on.click={@is_renaming = true}><Icon name={icons.pencil}/>"Rename"</button>
  </header>
  <CodeCard id={id} code={@roster.code}/>
  <StudentTable class_id={id} students={@roster.students}/>
  if @is_renaming {
    <RenameDialog id={id} roster={@roster} on.close={@is_renaming = false}/>
  }
}

view CodeCard(id: Text, code: Text) {
  action copy_link() {
    skip if running

    if await Clipboard.write("{browser.window.location.origin}/?code={code}") {
      toasts.show("The link has been copied.", kind: :success)
    } else {
      toasts.show("This browser wouldn't copy the link. Give out the code instead.", kind: :error)
    }
  }

  action replace_code() {
    skip if running

    detail = "The old code and link will stop working. Everyone who has joined stays."
    if await dialog.confirm("Replace the code?", detail: detail, accept: "Replace") {
      await Server.classes.replace_code(id)
    }
  }

  <div class="card row">
    <div>
      <p class="muted">"Students make an account, and join with this code."</p>
      <p class="code">{code}</p>
    </div>
    <button class="end" on.click={copy_link()}><Icon name={icons.link}/>"Copy link"</button>
    <button class="ghost" on.click={replace_code()}>"New code"</button>
  </div>
}

view StudentTable(class_id: Text, students: List<Student>) {
  live columns = [
    data_table.column("name", "Student"),
    data_table.column("email", "Email"),
    data_table.actions_column("Actions", width: 130),
  ]
  live table = data_table.table(students, student => student.id, @columns, default_sort: "name")

  <DataTable table={@table} label="Students" empty="Nobody has joined yet.">
    view cell(student, field) {
      match field {
        "name" => <span>
          {student.name} if student.is_removed { " " <span class="badge">"Removed"</span> }
        </span>
        "actions" => <RemoveButton class_id={class_id} student={student}/>
        else => "{student.email}"
      }
    }
  </DataTable>
}

view RemoveButton(class_id: Text, student: Student) {
  live verb = if student.is_removed { "Readmit" } else { "Remove" }

  <button
    class="ghost small"
    aria-label="{@verb} {student.name}"
    on.click={await Server.classes.set_removed(class_id, student.id, not student.is_removed)}
  >
    {@verb}
  </button>
}

view RenameDialog(id: Text, roster: Roster, on.close) {
  var draft = Draft.of(roster.name)

  <FormDialog title="Rename this class" on.close={on.close()}>
    <form
      edits={edit @draft}
      key={id}
      on.submit={
        await Server.classes.rename(id, form)
        on.close()
      }
    >
      <Field label="Class name" value={edit @draft} required autofocus/>
      <FormButtons submit="Save" on.cancel={on.close()}/>
    </form>
  </FormDialog>
}
