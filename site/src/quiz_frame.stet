// Goes around each of a teacher's screens for one quiz.
import calls
import icons { Icon }
import router
import widgets/dialog
import widgets/menus
import widgets/tabs
import ../../src/drafting
import ../../src/home
import ../../src/quizzes { Overview, Summary }
import ./layout { BackLink, Shell }
import ./phrases
import ./stage_card { StageCard }

table Section | label: Str {
  questions   | "Questions"
  piles       | "Piles"
  results     | "Results"
  appeals     | "Appeals"
}

// The screen that has the teacher's next job for this quiz.
pub fn link_to(quiz: Summary) -> Href {
  section: Section = match quiz.stage {
    :draft | :open => :questions
    :marking => :piles
    :released => if quiz.open_appeals > 0 { :appeals } else { :results }
  }

  section_link(quiz.id, section)
}

fn section_link(id: Str, section: Section) -> Href {
  if section == :questions { "/quizzes/{id}" } else { "/quizzes/{id}/{section.name}" }
}

pub view QuizFrame(id: Text, children: view()) at "/quizzes/{id}" in Shell {
  live overview = await Server.quizzes.overview(id)
  live quiz = @overview.summary

  <title>{@quiz.title}</title>
  <header>
    <hgroup>
      <BackLink/>
      <h1>{@quiz.title}</h1>
      <p>"{@overview.class_name} · {phrases.quiz_size(@quiz.question_count, @quiz.full_marks)}"</p>
    </hgroup>
    <QuizMenu id={id} overview={@overview}/>
  </header>
  <StageCard overview={@overview}/>
  <tabs.Tabs
    id="sections"
    aria-label="Sections"
    items={Section.all}
    selected={Section.from_name(router.segments().last() else "") else :questions}
    on.select={router.push(section_link(id, value))}
  >
    view label(section) {
      "{section.label}"
      if section == :appeals and @quiz.open_appeals > 0 {
        " " <span class="badge warning">"{@quiz.open_appeals}"</span>
      }
    }
  </tabs.Tabs>
  <tabs.Panel id="sections" class="stack">children()</tabs.Panel>
}

view QuizMenu(id: Text, overview: Overview) {
  live decision = calls.deciding_on(overview.content)

  action copy_to(class_id: Text) {
    skip if running

    copy_id = await Server.drafting.add(class_id, overview.content)
    router.push("/drafts/{copy_id}")
  }

  action delete() {
    skip if running

    if await dialog.confirm(
      "Delete “{overview.content.title}”?",
      accept: "Delete",
      is_destructive: true,
    ) {
      await Server.drafting.delete(id, @decision.seen)
      router.replace("/")
    }
  }

  <menus.Menu aria-label="More" class="ghost icon">
    view label() { <Icon name={icons.ellipsis}/> }
    <CopyItems on.copy_to={copy_to(value)}/>
    if overview.summary.handed_in == 0 {
      <menus.MenuItem on.click={delete()}>"Delete quiz"</menus.MenuItem>
    }
  </menus.Menu>
}

// This is a view of its own so that the classes are only fetched once the menu is open.
view CopyItems(on.copy_to: Text) {
  live taught = Server.home.taught()

  for class in @taught else [] {
    <menus.MenuItem on.click={on.copy_to(class.id)}>"Copy to {class.name}"</menus.MenuItem>
  }
}
