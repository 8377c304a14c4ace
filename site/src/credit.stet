// How much of a question's worth a mark is. Each case has a class in style.css, which colors it.

pub type Credit = unmarked | zero | partial | full

pub fn Credit.new(points: Int?, worth: Int) -> Credit {
  match points {
    none => :unmarked
    some(0) => :zero
    some(given) => if given == worth { :full } else { :partial }
  }
}
