// Everything that's shown about an answered question, in the order that it's read.
import ../rules/drill { Turn }
import ../rules/question { Question }
import ../words/explaining
import ./longhand { Longhand }
import ./replay { Replay }

pub view Explanation(turn: Turn) {
  if turn.stray() is some(stray) {
    <p class="why">
      if turn.answer() is some(answer) {
        <strong>{explaining.cause(turn.question, answer, stray)}</strong> " "
      }
      if stray.boundary is some(boundary) { {explaining.rule(turn.question, boundary, stray.seam)} }
    </p>
  }
  <div id="replay"><Replay turn={turn}/></div>
  <Solution question={turn.question}/>
}

// How the right answer is reached: in longhand for a programme sum, and always in whole frames.
pub view Solution(question: Question) {
  <Longhand question={question}/>
  <div class="whole-frames">
    <p class="caption">"In whole frames"</p>
    <ol>
      for at, line in explaining.in_whole_frames(question) key at { <li>{line}</li> }
    </ol>
  </div>
}
