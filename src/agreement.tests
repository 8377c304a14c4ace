// Takes the server and a plain model through the same drawn steps. They have to allow the same
// ones, and every screen is compared with the model after each. The model is written from NOTES.md.
import calls { CallError }
import server/scenarios { TestClient }
import ./appeals { Standing }
import ./home
import ./joins { Picked }
import ./main { play }
import ./quiz { Stage }
import ./quizzes
import ./school { classroom, hand_in, picked }
import ./shown_piles { PileId }
import ./shown_rulings { ShownRuling }
import ./sitting { as_seen }

type Pupil = ann | bo | cy

table Topic | worth: Int {
  gas       | 2
  sugar     | 3
}

// Each pupil has their own way of typing a word.
table Word | wording: Str | by_ann: Str | by_bo: Str | by_cy: Str {
  air      | "air"        | "Air"       | "a ir"     | "AIR"
  co2      | "co2"        | "CO2"       | "co 2"     | " Co2"
  ether    | "éther"      | "éther"     | "ÉTHER"    | "e\u{301} ther"
  blank    | ""           | ""          | " "        | "\u{a0}"
}

fn Word.typed_by(self, pupil: Pupil) -> Text { [@by_ann, @by_bo, @by_cy][Int(pupil)] }

type Score = Int where 0 <= it <= 3
type Heap = (Topic, Word)

// A join picks the piles of all but one pupil, or of all. Its Pupil has the mark to choose.
type Regrouping = join(Topic, left_out: Pupil?, Pupil) | separate(Pupil, Topic)

type EarlyStep =
  | answer(Pupil, Word, Word)
  | close
  | reopen
  | give(Heap, Score)
  | release
  | regroup(Regrouping)

type LateStep =
  | appeal(Pupil, Topic)
  | decide_oldest(Score)
  | correct(Pupil, Topic, Score)
  | full_marks(Topic)
  | regroup(Regrouping)

type EarlySteps = List<EarlyStep> where it.size <= 8
type LateSteps = List<LateStep> where it.size <= 12

data Plea { by: Pupil, heap: Heap, is_open: Bool = true }

data Model {
  stage: Stage = :open,
  papers: Map<Pupil, List<Word>> = Map(),
  marks: Map<Heap, Int> = Map(),
  rulings: List<(Heap, Text)> = [],
  pleas: List<Plea> = [],
  joined: List<List<Heap>> = [],
}

fn Model.heap(self, pupil: Pupil, topic: Topic) -> Heap {
  (topic, if @papers.get(pupil) is some(words) { words[Int(topic)] } else { Word.blank })
}

// All the heaps that make one pile with this one, in alphabetical order.
fn Model.pile(self, heap: Heap) -> List<Heap> {
  (@joined.first_where(it => it.has(heap)) else return [heap]).sorted_by(it => it.1.wording)
}

fn Model.size(self, heap: Heap) -> Int {
  @papers.count((pupil, _) => @pile(heap).has(@heap(pupil, heap.0)))
}

fn Model.points(self, heap: Heap) -> Int { @marks.get(heap) else 0 }

fn Model.is_appealed(self, heap: Heap) -> Bool {
  @pleas.any(it => @pile(heap).has(it.heap) and it.is_open)
}

// Each pile's first heap. For each question, the largest comes first, and ties are in alphabetical
// order.
fn Model.heaps(self) -> List<Heap> {
  all = Topic.all.flat_map(topic => Word.all.map(word => (topic, word)))
  all
    .filter(heap => heap.1 != :blank and @pile(heap)[0] == heap and @size(heap) > 0)
    .sorted_by(heap => -@size(heap))
}

fn Model.total(self, pupil: Pupil) -> Int? {
  if @stage != :released or not @papers.has(pupil) { return none }
  Topic.all.sum(topic => @points(@heap(pupil, topic)))
}

fn Model.standing(self, pupil: Pupil, heap: Heap) -> Standing? {
  if heap.1 == :blank { return none }
  if @pleas.first_where(it => it.by == pupil and it.heap == heap) is some(own) {
    return if own.is_open { :waiting(pupil.name) } else { :heard(pupil.name) }
  }

  if @is_appealed(heap) { return :already_open }
  if @points(heap) == heap.0.worth { :full_marks } else { :may_appeal }
}

fn Model.rule(edit self, heap: Heap, cause: Str, points: Int, reason: Str) {
  for part in @pile(heap) {
    @rulings.push((part, "{cause} {@points(heap)} {points} {reason}"))
  }

  @give(heap, points)
}

fn Model.give(edit self, heap: Heap, points: Int) {
  for part in @pile(heap) { @marks[part] = points }
}

fn Model.history(self, heap: Heap) -> List<Text> {
  @rulings.filter(it => it.0 == heap).map(it => it.1)
}

fn history(shown: [ShownRuling]) -> List<Text> {
  shown.map(it => "{it.cause.name} {it.from} {it.to} {it.reason}")
}

data Trial { teacher: TestClient, pupils: List<TestClient>, id: Text }

fn Trial.pile(self, heap: Heap) -> PileId {
  PileId { quiz_id: @id, question: Int(heap.0), wording: heap.1.wording }
}

// Expects a call to work if it's allowed, and otherwise to be politely refused. Returns which.
fn attempt(is_allowed: Bool, call: fn() fails CallError) -> Bool {
  if is_allowed { expect call() succeeds } else { expect call() fails e and e.kind is :invalid }
  is_allowed
}

fn Trial.take_early(self, edit model: Model, step: EarlyStep) {
  (is_open, is_marking) = (model.stage == :open, model.stage == :marking)
  match step {
    :answer(pupil, gas, sugar) => {
      (first, second) = (gas.typed_by(pupil), sugar.typed_by(pupil))
      if attempt(is_open, () => hand_in(@pupils[Int(pupil)], @id, first, second)) {
        model.papers[pupil] = [gas, sugar]
      }
    }
    :close => if attempt(is_open, () => @teacher.send(Server.stages.close(@id))) {
      model.stage = :marking
    }
    :reopen => if attempt(is_marking, () => @teacher.send(Server.stages.reopen(@id))) {
      model.stage = :open
    }
    :give(heap, points) => {
      is_allowed = is_marking and model.heaps().has(model.pile(heap)[0]) and points <= heap.0.worth
      if attempt(is_allowed, () => @teacher.send(Server.marking.give(@pile(heap), points))) {
        model.give(heap, points)
      }
    }
    :regroup(change) => @regroup(edit model, change)
    :release => {
      is_allowed = is_marking and model.heaps().all(heap => model.marks.has(heap))
      if attempt(is_allowed, () => @teacher.send(Server.stages.release(@id))) {
        model.stage = :released
      }
    }
  }

  @compare(model)
}

fn Trial.take_late(self, edit model: Model, step: LateStep) {
  reason: Text = "Reason {model.rulings.size}"
  match step {
    :appeal(pupil, topic) => {
      heap = model.heap(pupil, topic)
      filing = Server.appeals.file(@id, Int(topic), Seen.of(model.points(heap)), pupil.name)
      is_allowed = model.standing(pupil, heap) == :may_appeal
      if attempt(is_allowed, () => @pupils[Int(pupil)].send(filing)) {
        model.pleas.push(Plea { by: pupil, heap })
      }
    }
    :decide_oldest(points) => {
      at = model.pleas.find_where(it => it.is_open) else 0
      plea = copy (model.pleas.get(at) else return)
      id = copy @teacher.send(Server.hearings.list(@id))[at].id
      is_allowed = plea.is_open and model.points(plea.heap) <= points <= plea.heap.0.worth
      if attempt(is_allowed, () => @teacher.send(Server.hearings.decide(id, points, reason))) {
        model.pleas[at].is_open = false
        model.rule(plea.heap, "appeal", points, reason)
      }
    }
    :regroup(change) => @regroup(edit model, change)
    :correct(pupil, topic, points) => {
      heap = model.heap(pupil, topic)
      if heap.1 == :blank { return }
      was = model.points(heap)
      correcting = Server.rulings.correct(@pile(heap), Seen.of(was), points, reason)
      is_allowed = not model.is_appealed(heap) and points != was and points <= topic.worth
      if attempt(is_allowed, () => @teacher.send(correcting)) {
        model.rule(heap, "correction", points, reason)
      }
    }
    :full_marks(topic) => {
      revision = @teacher.send(Server.marking.desk(@id)).questions[Int(topic)].revision
      giving = Server.rulings.give_full_marks(@id, Int(topic), Seen.of(revision), reason)
      below = model.heaps().filter(heap => heap.0 == topic and model.points(heap) < topic.worth)
      is_allowed = not below.is_empty() and not below.any(heap => model.is_appealed(heap))
      if attempt(is_allowed, () => @teacher.send(giving)) {
        for heap in below { model.rule(heap, "correction", topic.worth, reason) }
      }
    }
  }

  @compare(model)
}

fn Trial.regroup(self, edit model: Model, change: Regrouping) {
  if model.stage == :open { return }  // There are no piles to pick from.
  match change {
    :join(topic, left_out, favorite) => {
      heaps = Pupil.all.filter(it => it != left_out).map(it => model.pile(model.heap(it, topic))[0])
      picked = Set.of(heaps.filter(it => it.1 != :blank)).into_list()
      @join(edit model, picked, model.marks.get(model.heap(favorite, topic)))
    }
    :separate(pupil, topic) => {
      heap = model.heap(pupil, topic)
      if heap.1 == :blank { return }
      separating = Server.joins.separate(Seen.of(@seen(heap)), heap.1.wording)
      is_allowed = model.pile(heap).size > 1 and not model.is_appealed(heap)
      if attempt(is_allowed, () => @teacher.send(separating)) {
        for edit pile in model.joined { pile.retain(it => it != heap) }
      }
    }
  }
}

fn Trial.seen(self, heap: Heap) -> Picked {
  shown = copy @teacher.send(Server.marking.desk(@id)).questions[Int(heap.0)].piles
  as_seen(
    shown.first_where(it => it.has_wording(heap.1.wording)) else panic("it isn't on the desk")
  )
}

fn Trial.join(self, edit model: Model, picked: [Heap], take favorite: Int?) {
  seen = Seen.of(picked.map(heap => @seen(heap)))
  marks = picked.filter_map(heap => model.marks.get(heap).map(it => Int(it)))
  do_differ = marks.min() != marks.max()
  if model.stage == :marking {
    chosen: Int? = if do_differ { favorite } else { none }
    is_allowed = picked.size > 1 and (not do_differ or marks.any(it => it == chosen))
    joining = Server.joins.before_release(@id, seen, chosen, none)
    if not attempt(is_allowed, () => @teacher.send(joining)) { return }
    for heap in picked { model.give(heap, chosen else marks.first() else continue) }
  } else {
    appeals = picked.count(heap => model.is_appealed(heap))
    is_allowed = picked.size > 1 and (appeals == 0 or (appeals == 1 and not do_differ))
    joining = Server.joins.after_release(@id, seen, "Joined")
    if not attempt(is_allowed, () => @teacher.send(joining)) { return }
    highest = marks.max() else panic("they're marked")
    for heap in picked {
      if model.points(heap) < highest { model.rule(heap, "correction", highest, "Joined") }
    }
  }

  whole = picked.flat_map(heap => model.pile(heap))
  model.joined.retain(pile => not pile.any(heap => whole.has(heap)))
  model.joined.push(whole)
}

fn Trial.compare(self, model: Model) {
  @compare_summary(model)
  @compare_piles(model)
  @compare_gradebook(model)
  for pupil in Pupil.all { @compare_results(model, pupil) }
}

fn Trial.compare_summary(self, model: Model) {
  summary = @teacher.send(Server.quizzes.overview(@id)).summary
  expect summary.stage == model.stage
  expect summary.handed_in == model.papers.size and summary.not_handed_in == 3 - model.papers.size
  expect summary.open_appeals == model.pleas.count(it => it.is_open)
  if model.stage == :marking {
    expect summary.progress == quizzes.Progress {
      answers: model.heaps().sum(heap => model.size(heap)),
      piles: model.heaps().size,
      unmarked: model.heaps().count(heap => not model.marks.has(heap)),
    }
  }
}

fn Trial.compare_piles(self, model: Model) {
  desk = @teacher.send(Server.marking.desk(@id))
  expect desk.questions.size == if model.stage == :open { 0 } else { 2 }
  for i, shown in desk.questions {
    heaps = model.heaps().filter(heap => Int(heap.0) == i)
    expect shown.piles.map(pile => pile.id) == heaps.map(heap => @pile(heap))
    expect shown.blanks == model.size((Topic.all[i], :blank))
    for at, pile in shown.piles {
      expect pile.size == model.size(heaps[at]) and pile.points == model.marks.get(heaps[at])
      expect pile.has_open_appeal == model.is_appealed(heaps[at])
      expect pile.parts.map(part => (part.wording, history(part.rulings)))
        == model.pile(heaps[at]).map(heap => (Text(heap.1.wording), model.history(heap)))
    }
  }

  listed = @teacher.send(Server.hearings.list(@id))
  expect listed.map(it => (it.pile.id, it.argument, it.ruling is none))
    == model.pleas.map(it => (@pile(model.pile(it.heap)[0]), Text(it.by.name), it.is_open))
}

fn Trial.compare_gradebook(self, model: Model) {
  found = @teacher.send(Server.gradebook.of_quiz(@id))
  expect (found is none) == (model.stage != :released)
  book = found else return
  expect book.grades.sorted_by(it => it.name[..]).map(it => it.total)
    == Pupil.all.map(pupil => model.total(pupil))
  for topic in Topic.all {
    tally = book.questions[Int(topic)]
    expect tally.earned == Pupil.all.sum(pupil => model.points(model.heap(pupil, topic)))
    expect tally.possible == topic.worth * model.papers.size
  }
}

fn Trial.compare_results(self, model: Model, pupil: Pupil) {
  client = @pupils[Int(pupil)]
  own = client.send(Server.papers.mine(@id))
  expect client.send(Server.home.attended())[0].quizzes == [own.summary]
  expect own.summary.total == model.total(pupil) and own.results?.total == model.total(pupil)
  marked = own.results else return
  for topic in Topic.all {
    (answer, heap) = (marked.answers[Int(topic)], model.heap(pupil, topic))
    expect answer.text == heap.1.typed_by(pupil) and answer.points == model.points(heap)
    expect history(answer.rulings) == model.history(heap)
    expect answer.standing == model.standing(pupil, heap)
  }
}

test "a whole quiz goes as a plain model says" (
  first_papers: [(Word, Word)?; 3],
  early: EarlySteps,
  late: LateSteps,
) with scenarios {
  set_time_limit(5m)
  run_trial(first_papers, early, late)
}

// Drawn papers often leave too few piles to join, so here everyone writes something different.
test "so does one whose piles are joined and separated between its other steps" (
  first: Regrouping,
  early: EarlySteps,
  late: [(LateStep, Regrouping); 8],
) with scenarios {
  set_time_limit(5m)
  marked: List<EarlyStep> = [:give((:gas, :air), 0), :give((:sugar, :co2), 2), :regroup(first)]
  run_trial(
    [(:air, :co2), (:co2, :ether), (:ether, :air)],
    marked + early,
    late.flat_map(((step, change)) => [step, LateStep.regroup(change)]),
  )
}

fn run_trial(first_papers: [(Word, Word)?], early: [EarlyStep], late: [LateStep]) {
  play(() => {
    room = classroom()
    pupils = Pupil.all.map(pupil => room.enroll(pupil.name))
    trial = Trial { teacher: room.teacher, pupils, id: room.open_quiz() }
    var model = Model {}
    for i, paper in first_papers {
      if paper is some((gas, sugar)) {
        trial.take_early(edit model, :answer(Pupil.all[i], gas, sugar))
      }
    }

    trial.take_early(edit model, :close)
    for step in early { trial.take_early(edit model, step) }

    // Drawn steps seldom finish the marking by themselves.
    trial.take_early(edit model, :close)
    for heap in model.heaps() {
      if not model.marks.has(heap) { trial.take_early(edit model, :give(heap, 1)) }
    }

    trial.take_early(edit model, :release)
    for step in late { trial.take_late(edit model, step) }
  })
}
