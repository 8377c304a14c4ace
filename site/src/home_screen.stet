// The first screen lists the classes that someone teaches, and those that they attend.
import icons { Icon }
import ../../src/account
import ../../src/classes
import ../../src/home
import ./class_cards { AttendedCard, TaughtCard }
import ./layout { Field, FormButtons, FormDialog, Shell }

// A link that has a class's `code` opens the form for joining it.
view HomeScreen(edit code: Text = "") at "/" in Shell {
  live is_teacher = await Server.account.is_teacher()
  live taught = await Server.home.taught()
  live attended = await Server.home.attended()
  var is_adding = false
  var is_enrolling = false

  <title>"Your classes"</title>
  <header>
    <h1>"Your classes"</h1>
    <div class="row">
      <button
        class.primary={not @is_teacher and @attended.is_empty()}
        on.click={@is_enrolling = true}
      >
        "Join a class"
      </button>
      if @is_teacher {
        <button class.primary={@taught.is_empty()} on.click={@is_adding = true}>
          <Icon name={icons.plus}/>"New class"
        </button>
      }
    </div>
  </header>
  for class in @taught { <TaughtCard taught={class}/> }
  for class in @attended { <AttendedCard attended={class}/> }
  if @taught.is_empty() and @attended.is_empty() {
    <div class="empty">
      <Icon name={icons.school}/>
      if @is_teacher {
        <p>"Start a class, and you'll get a code for your students to join with."</p>
      } else {
        <p>"Ask your teacher for the class's code, and join with it."</p>
        <small>"Here to teach? Ask this site's admin to make you a teacher."</small>
      }
    </div>
  }
  if @is_adding { <NewClassDialog on.close={@is_adding = false}/> }
  if @is_enrolling or not @code.is_empty() {
    <EnrollDialog code={@code} on.close={(@is_enrolling, @code) = (false, "")}/>
  }
}

view NewClassDialog(on.close) {
  <FormDialog title="Start a class" on.close={on.close()}>
    <form
      on.submit={
        _ = await Server.classes.add(form)
        on.close()
      }
    >
      <Field label="Class name" name="name" placeholder="Year 9 Science" required autofocus/>
      <FormButtons submit="Create class" on.cancel={on.close()}/>
    </form>
  </FormDialog>
}

view EnrollDialog(code: Text, on.close) {
  <FormDialog title="Join your class" on.close={on.close()}>
    // allow(unchecked-edit): The code comes from a link, and replaces nothing that's saved.
    <form
      on.submit={
        await Server.home.join(form)
        on.close()
      }
    >
      <Field label="Class code" name="code" value={code} required autocomplete="off" autofocus/>
      <FormButtons submit="Join" on.cancel={on.close()}/>
    </form>
  </FormDialog>
}
