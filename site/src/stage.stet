// The scene that's on the sheet now. The studio decides what comes next, and the clock moves it on.
import ./examples { Example }
import ./keeping
import ./scene { Scene }
import ./serpent { Spacing }
import ./session { Session }
import ./settings

pub var scene = first_scene()

pub live session = @scene.session
pub live design = @scene.design(settings.look)
pub live is_opening = @scene.showing == :opening
pub live is_visiting = @scene.showing is :visit(_)
pub live is_returning = @scene.rerun is not none
pub live is_blank = @session.cues.is_empty()

fn first_scene() -> Scene {
  saved = keeping.saved_design()
  spacing = saved?.spacing else Spacing.steadily
  if saved is some(design) and not design.cues.is_empty() {
    return Scene {
      session: Session(design.cues, spacing),
      is_example: keeping.is_saved_example(design),
    }
  }

  Scene { session: fresh(:surf, spacing), showing: :opening }
}

pub fn fresh(example: Example, spacing: Spacing) -> Session {
  Session(example.cues(Random.below(1_000_000)), spacing)
}

// Returns the scene that was there.
pub fn swap_in(take next: Scene) -> Scene { replace(edit @scene, next) }

// The clock changes the scene in place, since it does so in every frame.
pub fn update(change: fn(edit Scene)) { change(edit @scene) }
