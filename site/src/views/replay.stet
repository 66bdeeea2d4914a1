// A question played out on the filmstrip, with the right count and the person's own under it.
import ../rules/drill { Turn }
import ../rules/strip { Strip, opening_seam, strip_of }
import ../words/captions
import ./filmstrip { Filmstrip, Frame }

// The strip runs this many frames past each end of the question, or of the person's count. It goes
// further if that's where it opens.
const run_off = 3

pub view Replay(turn: Turn) {
  var seam = opening_seam(turn)
  live opening = opening_seam(turn)
  live caption = captions.seam(turn)
  live strip = strip_of(turn)
  live (rate, early, late) = (turn.question.rate, turn.question.early, turn.question.late)
  live own_stop = @strip.own_stop()
  live first = min(min(@early, @own_stop else @early) - run_off, @opening)
  live last = max(max(@late, @own_stop else @late) + run_off, @opening)

  <Filmstrip
    rate={@rate}
    first={max(@first, 0)}
    last={min(@last, @rate.per_day() - 1)}
    seam={edit @seam}
  >
    view frame(count) {
      <div class="headroom">
        if count == @opening and @caption is some(caption) {
          <p class="seam" class.strayed={turn.stray()?.is_made_at_seam() == true}>
            <span>{caption}</span>
          </p>
        }
      </div>
      <Frame rate={@rate} count={count} is_lit={@strip.is_lit(count)}/>
      <Notes strip={@strip} count={count}/>
    }
    <button class="small" on.click={@seam = @early}>{captions.jump(@strip, @early)}</button>
    if @caption is not none {
      <button class="small" on.click={@seam = @opening}>"To the boundary"</button>
    }
    <button class="small" on.click={@seam = @late}>{captions.jump(@strip, @late)}</button>
    if @own_stop is some(stop) {
      <button class="small" on.click={@seam = stop}>"To your answer"</button>
    }
  </Filmstrip>
}

view Notes(strip: Strip, count: Int) {
  if strip.flag(count) is some(flag) { <p class="flag flag-{flag.name}">{flag.name}</p> }

  // Two ways of writing a length can hide a miscount, so then both are given in frames too.
  shows_frames = strip.question.ask == :length and strip.miscount?.slip is some(:counted_by(_))

  <div class="notes" class.tall={shows_frames} class.long={strip.question.is_programme()}>
    if strip.tally(count) is some(tally) {
      <p class="tally">{captions.tally(strip.question, tally)}</p>
      if shows_frames { <p class="frames">{tally.with_noun("frame", "frames")}</p> }
    }
    if strip.reading(count) is some(reading) {
      <p
        class="reading"
        class.astray={strip.is_astray(count)}
        class.stop={strip.own_stop() == count}
      >
        <small>"You"</small> " " {captions.reading(strip.question, reading)}
        if reading is :own_way(frames, _) {
          " " <span class="frames">{frames.with_noun("frame", "frames")}</span>
        }
      </p>
    }
  </div>
}
