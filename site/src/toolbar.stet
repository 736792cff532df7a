// The buttons under the sheet.
import icons { Icon }
import ./history
import ./pace { Speed }
import ./settings
import ./stage
import ./studio

pub view Toolbar() {
  <div class="toolbar">
    <div class="row">
      <button class="pause" on.click={settings.toggle_pause()}>
        if settings.is_paused {
          <Icon name={icons.play}/>"Play"
        } else {
          <Icon name={icons.pause}/>"Pause"
        }
      </button>
      <button class="ghost" disabled={stage.is_blank} on.click={studio.replay()}>
        <Icon name={icons.rotate_ccw}/>"Replay"
      </button>
    </div>
    <div class="segmented" role="group" aria-label="Speed">
      for speed in Speed.all {
        <button aria-pressed={settings.speed == speed} on.click={settings.set_speed(speed)}>
          {speed.label}
        </button>
      }
    </div>
    <div class="row">
      <button
        class="ghost icon"
        aria-label="Undo"
        data-tip="Undo"
        disabled={not history.can_undo}
        on.click={history.step_back()}
      >
        <Icon name={icons.undo_2}/>
      </button>
      <button
        class="ghost icon"
        aria-label="Redo"
        data-tip="Redo"
        disabled={not history.can_redo}
        on.click={history.step_forward()}
      >
        <Icon name={icons.redo_2}/>
      </button>
      <button class="ghost" disabled={stage.is_blank} on.click={studio.clear()}>
        <Icon name={icons.eraser}/>"Clear"
      </button>
    </div>
  </div>
}
