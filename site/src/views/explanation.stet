// Everything that's shown about an answered question, in the order that it's read.
import ../rules/drill { Turn }
import ../words/explaining
import ./replay { Replay }

pub view Explanation(turn: Turn) {
  if turn.stray() is some(stray) {
    <p class="why">
      if turn.answer() is some(answer) {
        <strong>{explaining.cause(turn.question, answer, stray)}</strong> " "
      }
      if stray.boundary is some(boundary) { {explaining.rule(turn.question, boundary, stray.seam)} }
    </p>
  }
  <div id="replay"><Replay turn={turn}/></div>
  <div class="working">
    <p class="caption">"In whole frames"</p>
    <ol>
      for at, line in explaining.working(turn.question) key at { <li>{line}</li> }
    </ol>
  </div>
}
