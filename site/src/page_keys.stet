// A screen's own handler misses a key when the focus is in a layout around it, as on its tabs. So
// the outermost layout passes each key on, and a screen hears them by drawing a PageKeys.

var listeners = 0
var unheard: List<KeyEvent> = []

pub fn pass_on(key: KeyEvent) {
  if @listeners > 0 { @unheard.push(key) }
}

pub view PageKeys(on.press: KeyEvent) {
  task listen {
    @listeners += 1
    on_exit(() => { @listeners -= 1 })
    loop {
      await until not @unheard.is_empty()
      on.press(@unheard.remove(0))
    }
  }
}
