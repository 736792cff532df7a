// The page's state: the session on the sheet, and the clock that moves it.
import ./examples { Example }
import ./inks { Ink }
import ./pace
import ./patterns { Pattern }
import ./session { Session }

pub var session = Session(Example.coral.cues(Random.below(1_000_000)), :steadily)
pub var is_paused = false
pub var ink = Ink.verdigris
pub var pattern = Pattern.scales

pub live is_running = @session.is_running()

task tighten {
  run while @is_running and not @is_paused

  var last_frame = await Window.next_frame()
  var ticks_due = 0.0
  loop {
    now = await Window.next_frame()
    ticks_due += pace.ticks_in(now - last_frame, @session.sheet)
    last_frame = now
    while ticks_due >= 1.0 {
      @session.advance()
      ticks_due -= 1.0
    }
  }
}

pub fn toggle_pause() { @is_paused = not @is_paused }

pub fn show_example(example: Example) {
  @session = Session(example.cues(Random.below(1_000_000)), @session.spacing)
  @is_paused = false
}
