// How much of a question's worth a mark is. Each case has a class in style.css, which colors it.

pub type Credit = unmarked | zero | partial | full

pub fn Credit.new(points: Int?, worth: Int) -> Credit {
  match points {
    none => :unmarked
    some(0) => :zero
    some(given) => if given == worth { :full } else { :partial }
  }
}

pub view Score(points: Int, worth: Int) {
  <span
    class="score credit-{Credit(points, worth).name}"
    role="img"
    aria-label="{points} out of {worth}"
  >
    "{points}/{worth}"
  </span>
}
