// The first screen lists the classes that someone teaches.
import icons { Icon }
import ../../src/account
import ../../src/classes
import ./layout { Field, FormButtons, FormDialog, Shell }

view HomeScreen() at "/" in Shell {
  live is_teacher = await Server.account.is_teacher()

  <title>"Your classes"</title>
  if @is_teacher { <TaughtClasses/> }
}

view TaughtClasses() {
  live taught = Server.classes.list()
  var is_adding = false

  <header>
    <h1>"Your classes"</h1>
    <button class="primary" on.click={@is_adding = true}>
      <Icon name={icons.plus}/>"New class"
    </button>
  </header>
  if @is_adding { <NewClassDialog on.close={@is_adding = false}/> }
  for class in @taught else [] { <h2>{class.name}</h2> }
}

view NewClassDialog(on.close) {
  <FormDialog title="Start a class" on.close={on.close()}>
    <form
      on.submit={
        _ = await Server.classes.add(form)
        on.close()
      }
    >
      <Field label="Class name" name="name" placeholder="Year 9 Science" required autofocus/>
      <FormButtons submit="Create class" on.cancel={on.close()}/>
    </form>
  </FormDialog>
}
