// A length of film that can be dragged, stepped or scrubbed. Only the frames in view are drawn.
import icons { Icon }
import ../rules/notation { write_clock, write_frames, write_label }
import ../rules/rate { Rate }
import ../rules/timecode { label_of, labels_skipped_at }
import ./scene { Scene }

const frame_width = 112
const frames_each_side = 7

data Grip { pointer: Int, x: F64, seam: Int }

// `seam` is in the middle, and can be moved from `first` to `last`. The caller draws each frame, as
// a Frame with any notes of its own, and its children are buttons that jump along the strip.
pub view Filmstrip(
  rate: Rate,
  first: Int,
  last: Int,
  edit seam: Int,
  frame: view(Int),
  children: view(),
) {
  var grip: Grip? = none

  fn go_to(wanted: Int) { @seam = wanted.clamp(first, last) }

  fn drag(pointer: Int, x: F64) {
    held = @grip else return
    if held.pointer != pointer { return }
    go_to(held.seam + (((held.x - x) / F64(frame_width)).round().to_int() else 0))
  }

  <div class="filmstrip" style.--frame-width="{frame_width}px">
    <ol
      aria-label="Filmstrip"
      class.held={@grip is not none}
      on.pointerdown={
        if event.button == 0 {
          @grip = Grip { pointer: event.id, x: event.client_x, seam: @seam }
        }
      }
      on.pointermove={drag(event.id, event.client_x)}
      on.pointerup={@grip = none}
      on.pointercancel={@grip = none}
    >
      for count in max(@seam - frames_each_side, 0)..min(@seam + frames_each_side, rate.per_day()) {
        <li style.--offset="{count - @seam}">frame(count)</li>
      }
    </ol>
    <div class="transport">
      <button class="icon ghost" aria-label="Back a frame" on.click={go_to(@seam - 1)}>
        <Icon name={icons.step_back}/>
      </button>
      <input
        type="range"
        aria-label="Place on the filmstrip"
        aria-valuetext={write_label(rate, label_of(rate, @seam))}
        min={first}
        max={last}
        value={edit @seam}
      />
      <button class="icon ghost" aria-label="Forward a frame" on.click={go_to(@seam + 1)}>
        <Icon name={icons.step_forward}/>
      </button>
      <div class="jumps">children()</div>
    </div>
  </div>
}

// One frame's picture and label. Labels that were skipped just before it hang on its left edge.
pub view Frame(rate: Rate, count: Int, is_lit: Bool = true) {
  label = label_of(rate, count)
  skipped = labels_skipped_at(rate, count)

  <div class="stock" class.lit={is_lit}>
    if not skipped.is_empty() {
      <p class="skipped">
        "Skipped "
        for frames in skipped { <s>{write_frames(rate, frames)}</s> " " }
      </p>
    }
    <div class="picture"><Scene frame={count}/></div>
    <p class="label">{write_clock(label)}<b>{write_frames(rate, label.frames)}</b></p>
  </div>
}
