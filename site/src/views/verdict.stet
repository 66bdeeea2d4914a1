// Says whether an answer was right, and opens the filmstrip if it wasn't.
import icons { Icon }
import ../rules/drill { Turn }
import ./explanation { Explanation }

// `children` is the button that leads on.
pub view Verdict(turn: Turn, children: view()) {
  var is_curious = false
  live rate = turn.question.rate
  live right_answer = turn.question.right_answer().write(@rate)

  <div class="outcome" class.right={turn.is_right()}>
    <Icon name={if turn.is_right() { icons.circle_check } else { icons.circle_alert }}/>
    <p id="verdict" role="status">
      if turn.is_right() {
        "Right. It’s " <b>{@right_answer}</b> "."
      } else if turn.answer() is some(answer) {
        "It’s " <b>{@right_answer}</b> ", not " <s>{answer.write(@rate)}</s> "."
      } else {
        "It’s " <b>{@right_answer}</b> "."
      }
    </p>
    if turn.is_right() {
      <button class="ghost" aria-expanded={@is_curious} on.click={@is_curious = not @is_curious}>
        <Icon name={icons.film}/>
        "Filmstrip"
      </button>
    }
    children()
  </div>
  if not turn.is_right() or @is_curious { <Explanation turn={turn}/> }
}
