import ../rules/drill { Reply }
import ../rules/question { Question }
import ../words/asking

// What can't be read isn't marked, so a typo in the format costs nothing.
pub view AnswerForm(question: Question, on.reply: Reply) {
  var typed = ""
  var is_unreadable = false
  live format = asking.format_for(question)

  fn check() {
    figure = @format.read(@typed) else {
      @is_unreadable = true
      Window.focus("answer")
      return
    }

    on.reply(:answered(figure))
  }

  <form on.submit={check()}>
    <label for="answer">{@format.field}</label>
    <div class="entry">
      <input
        id="answer"
        autofocus
        autocomplete="off"
        spellcheck="false"
        inputmode="decimal"
        placeholder={@format.placeholder}
        aria-describedby="prompt answer-help"
        aria-invalid={@is_unreadable}
        value={edit @typed}
        on.input={@is_unreadable = false}
      />
      <button class="primary">"Check"</button>
      <button type="button" class="ghost" on.click={on.reply(:asked_to_see)}>"Show me"</button>
    </div>
    if @is_unreadable {
      <p id="answer-help" class="danger" role="alert">
        "That can’t be marked yet. {@format.advice}"
      </p>
    } else {
      <p id="answer-help" class="muted">{@format.advice}</p>
    }
  </form>
}
