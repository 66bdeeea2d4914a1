// A whole day of film at any rate, to browse with no question to answer.
import ../rules/notation { write_label }
import ../rules/rate { Rate }
import ../rules/timecode { count_of, first_label_of, label_of, same_label_at }
import ../words/explaining
import ../words/looking_up
import ./filmstrip { Filmstrip, Frame }

var rate = Rate.drop_29_97
var selected = 1800
var note = ""

// A note is about one frame, so it goes when the strip is moved.
var noted = 0

fn set_rate(chosen: Rate) {
  (@rate, @selected, @note) = (chosen, same_label_at(chosen, @rate, @selected), "")
}

fn go_to(text: Str) {
  found = looking_up.look_up(@rate, text)
  @selected = found.count else @selected
  (@note, @noted) = (found.note, @selected)
}

fn jump(hours: Int, minutes: Int, seconds: Int) {
  @selected = count_of(@rate, first_label_of(@rate, hours, minutes, seconds))
}

pub view LightTable() {
  <section class="panel" aria-labelledby="light-table">
    <h2 id="light-table">"Look through a day of film"</h2>
    <Controls/>
    <p class="rules">
      "{explaining.frames_rule(@rate)} {explaining.skip_rule(@rate)} {looking_up.pace_rule(@rate)}"
    </p>
    <Filmstrip key={@rate} rate={@rate} first={0} last={@rate.per_day() - 1} seam={edit @selected}>
      view frame(count) {
        <Frame rate={@rate} count={count}/>
        <p class="count" class.chosen={count == @selected}>{count.with_commas()}</p>
      }
      <button class="small" on.click={jump(0, 0, 1)}>"At 1 second"</button>
      <button class="small" on.click={jump(0, 1, 0)}>"At 1 minute"</button>
      <button class="small" on.click={jump(0, 10, 0)}>"At 10 minutes"</button>
      <button class="small" on.click={jump(1, 0, 0)}>"At 1 hour"</button>
    </Filmstrip>
    <dl class="readout">
      <div>
        <dt class="caption">"Label"</dt><dd>{write_label(@rate, label_of(@rate, @selected))}</dd>
      </div>
      <div><dt class="caption">"Frames before it"</dt><dd>{@selected.with_commas()}</dd></div>
      <div>
        <dt class="caption">"Against the clock"</dt><dd>{looking_up.pace(@rate, @selected)}</dd>
      </div>
    </dl>
  </section>
}

view Controls() {
  var typed = ""

  <form on.submit={go_to(@typed)}>
    <label>
      "Rate"
      <select value={@rate} on.change={set_rate(value)}>
        for choice in Rate.all { <option value={choice.name}>{choice.title}</option> }
      </select>
    </label>
    <label>
      "Label or frame count"
      <input
        autocomplete="off"
        spellcheck="false"
        inputmode="decimal"
        placeholder="00:01:00;00"
        value={edit @typed}
      />
    </label>
    <button>"Go"</button>
    <p class="note" role="status">
      if @noted == @selected { {@note} }
    </p>
  </form>
}
