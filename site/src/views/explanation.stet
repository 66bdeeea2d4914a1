// Everything that's shown about an answered question, in the order that it's read.
import ../rules/drill { Turn }
import ../rules/question { Question }
import ../words/explaining
import ./on_paper { OnPaper }
import ./replay { Replay }

pub view Explanation(turn: Turn) {
  if turn.stray() is some(stray) {
    <p class="why">
      if turn.answer() is some(answer) {
        <strong>{explaining.cause(turn.question, answer, stray)}</strong> " "
      }
      if stray.boundary is some(boundary) { {explaining.rule(turn.question, boundary, stray.seam)} }
    </p>
  }
  <div id="replay"><Replay turn={turn}/></div>
  <Workings question={turn.question}/>
}

pub view Workings(question: Question) {
  <OnPaper question={question}/>
  <div class="working">
    <p class="caption">"In whole frames"</p>
    <ol>
      for at, line in explaining.working(question) key at { <li>{line}</li> }
    </ol>
  </div>
}
