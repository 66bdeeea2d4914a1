// The end of a round, where any of its questions can be played again on the filmstrip.
import icons { Icon }
import extra/data_table
import widgets/dialog
import ../rules/drill { Drill, Turn, round_length }
import ../session
import ../words/asking
import ../words/results
import ./explanation { Explanation }
import ./slate { Slate }
import ./verdict { Outcome }

pub view RoundResults(drill: Drill) {
  var reviewed: Turn? = none
  live turns = drill.turns()

  // A column with a width cuts its text short, and so does an unpaged table. A round fits on a
  // page.
  live columns = [
    data_table.column("number", "No."),
    data_table.column("question", "Question"),
    data_table.column("rate", "Rate"),
    data_table.column("given", "You said", sortable: false),
    data_table.column("right", "Answer", sortable: false),
    data_table.column("result", "Result"),
    data_table.Column { ..data_table.actions_column("Filmstrip"), width: none },
  ]
  live table = data_table.table(results.rows(@turns), row => "{row.number}", @columns)

  <section class="panel clapper" aria-labelledby="score">
    <header>
      <div>
        <p class="caption">"Round {drill.round} · That’s a wrap"</p>
        <h2 id="score">"{drill.score()} of {round_length} right"</h2>
        <p id="outlook">{results.outlook(drill.coach)}</p>
      </div>
      <button
        class="primary lead-on"
        autofocus
        aria-describedby="score outlook"
        on.click={session.start_next_round()}
      >
        "Next round"
      </button>
    </header>
    <data_table.Table table={@table} label="This round’s questions" class="in-pane">
      view cell(row, field) {
        turn = @turns[row.number - 1]
        match field {
          "result" => <span
            class={if turn.is_right() { "status success" } else { "status danger" }}
          >
            {row.result}
          </span>
          "actions" => <button
            class="ghost small"
            aria-label="Filmstrip for question {row.number}"
            on.click={@reviewed = turn}
          >
            <Icon name={icons.film}/>
            "Filmstrip"
          </button>
          "given" | "right" => <span class="timecode">"{@table.cell_text(row, field)}"</span>
          else => "{@table.cell_text(row, field)}"
        }
      }
    </data_table.Table>
  </section>
  if @reviewed is some(turn) { <Review turn={turn} on.close={@reviewed = none}/> }
}

view Review(turn: Turn, on.close) {
  <dialog.Dialog class="review" aria-labelledby="review-prompt" on.close={on.close()}>
    <div class="panel">
      <h2 id="review-prompt">{asking.prompt(turn.question)}</h2>
      <Slate question={turn.question}/>
      <Outcome turn={turn}><button on.click={on.close()}>"Close"</button></Outcome>
      <Explanation turn={turn}/>
    </div>
  </dialog.Dialog>
}
