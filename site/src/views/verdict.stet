// Says whether an answer was right, and opens the filmstrip if it wasn't.
import icons { Icon }
import ../rules/drill { Turn }
import ./explanation { Explanation, Solution }

// `children` is the button that leads on.
pub view Verdict(turn: Turn, children: view()) {
  var is_curious = false

  // On a phone, the filmstrip would otherwise open below the bottom of the screen.
  task bring_into_view {
    if not turn.is_right() { Window.scroll_into_view("replay") }
  }

  <Outcome turn={turn}>
    if turn.is_right() {
      <button class="ghost" aria-expanded={@is_curious} on.click={@is_curious = not @is_curious}>
        <Icon name={icons.film}/>
        "Filmstrip"
      </button>
    }
    children()
  </Outcome>
  if not turn.is_right() or @is_curious {
    <Explanation turn={turn}/>
  } else if turn.question.is_programme() {
    <Solution question={turn.question}/>
  }
}

pub view Outcome(turn: Turn, children: view()) {
  rate = turn.question.rate

  <div class="outcome" class.right={turn.is_right()}>
    <Icon name={if turn.is_right() { icons.circle_check } else { icons.circle_alert }}/>
    <p id="verdict" role="status">
      if turn.is_right() { "Right. " }
      "It’s " <b>{turn.question.right_answer().write(rate)}</b>
      if not turn.is_right() and turn.answer() is some(answer) {
        ", not " <b class="given">{answer.write(rate)}</b>
      }
      "."
    </p>
    children()
  </div>
}
