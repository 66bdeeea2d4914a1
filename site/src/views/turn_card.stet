// The current question, and after a reply, how it went.
import icons { Icon }
import ../rules/drill { Drill, Turn, round_length }
import ../session
import ../words/asking
import ./answer_form { AnswerForm }
import ./slate { Slate }
import ./verdict { Verdict }

pub view TurnCard(drill: Drill) {
  live turn = drill.current
  live number = drill.earlier.size + 1

  <section class="panel clapper" aria-labelledby="prompt">
    <header>
      <p class="caption progress">"Round {drill.round} · Question {@number} of {round_length}"</p>
      if @turn.question.is_programme() { <p class="badge reason">"Programme sum"</p> }
      if asking.reason_for(@turn.plan) is some(reason) { <p class="badge reason">{reason}</p> }
      <Marks turns={drill.turns()}/>
    </header>
    <h2 id="prompt">{asking.prompt(@turn.question)}</h2>
    <Slate question={@turn.question}/>
    if @turn.reply == :waiting {
      <AnswerForm
        key={@turn.question}
        question={@turn.question}
        on.reply={session.reply(@turn.question, value)}
      />
    } else {
      <Verdict key={@turn} turn={@turn}>
        <button
          class="primary lead-on"
          autofocus
          aria-describedby="verdict"
          on.click={session.move_on()}
        >
          if @number == round_length { "See the round" } else { "Next question" }
        </button>
      </Verdict>
    }
  </section>
}

// A small frame for each question of the round.
view Marks(turns: [Turn]) {
  right = turns.count(turn => turn.is_right())
  answered = turns.count(turn => turn.reply != :waiting)

  <div class="marks" role="img" aria-label="{right} of {answered} right so far">
    for at in 0..round_length {
      match turns.get(at) {
        none => <i></i>
        some(turn) if turn.reply == :waiting => <i class="now"></i>
        some(turn) if turn.is_right() => <i class="hit"><Icon name={icons.check}/></i>
        some(_) => <i class="miss"><Icon name={icons.x}/></i>
      }
    }
  </div>
}
