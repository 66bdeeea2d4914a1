// A question, laid out like a clapperboard.
import ../rules/question { Question }
import ../words/asking
import ./scene { Scene }

pub view Slate(question: Question) {
  <dl class="slate">
    for fact in asking.facts(question) {
      <div class="figure">
        <dt>{fact.name}</dt>
        <dd>
          if fact.frame is some(frame) { <span class="still"><Scene frame={frame}/></span> }
          {fact.value}
          if fact.note is some(note) { " " <small class="slot">{note}</small> }
        </dd>
      </div>
    }
    <div class="term rate"><dt>"Rate"</dt><dd>{question.rate.title}</dd></div>
    <div class="term ending">
      <dt>"End frame"</dt>
      <dd>
        <b>{question.ending.name}</b> " " <small>{asking.ending_meaning(question.ending)}</small>
      </dd>
    </div>
  </dl>
  if asking.length_note(question) is some(note) { <p class="length-note">{note}</p> }
}
