// Moves the serpents on, a frame at a time.
import ./drafting
import ./hand
import ./scene { Scene }
import ./session { Session }
import ./settings
import ./stage

// The serpents wait for a hand that's on the sheet, so that it can aim between them, and for a
// draft.
task tighten {
  run while stage.session.is_running()
    and not settings.is_paused
    and not hand.is_busy
    and drafting.current.is_empty()
    and not stage.is_returning

  var last_frame = await Window.next_frame()
  var ticks_due = 0.0
  loop {
    now = await Window.next_frame()
    ticks_due += settings.speed.ticks_in(now - last_frame, stage.session.sheet)
    last_frame = now
    stage.update(scene => advance_by(edit scene.session, ticks_due.to_int_clamped(0, 1000)))
    ticks_due -= ticks_due.floor()
  }
}

// It plays the way back after a reload. The sheet never changes under a hand, so this waits for one
// too.
task catch_up {
  run while stage.is_returning and not hand.is_busy

  loop {
    _ = await Window.next_frame()
    stage.update(scene => advance_rerun(edit scene))
  }
}

fn advance_rerun(edit scene: Scene) {
  var rerun = scene.rerun.take() else return
  advance_by(edit rerun.session, min(rerun.goal - rerun.session.moment, 200))
  if rerun.session.moment < rerun.goal and rerun.session.is_running() {
    scene.rerun = rerun
  } else {
    scene.session = rerun.session
  }
}

// A crowded sheet runs slower, and doesn't make the page stop answering.
fn advance_by(edit session: Session, ticks: Int) {
  deadline = Clock.monotonic() + 20ms
  for _ in 0..ticks {
    session.advance()
    if Clock.monotonic() >= deadline { return }
  }
}
