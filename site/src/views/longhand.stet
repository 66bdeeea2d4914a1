// A programme sum's longhand, which the page heads "By hand". No other question shows one.
import ../rules/longhand { longhand_of }
import ../rules/notation { write_label }
import ../rules/question { Question }
import ../words/longhand as words

pub view Longhand(question: Question) {
  if not question.is_programme() { return }

  sum = longhand_of(question)

  <section class="longhand" aria-label="By hand">
    <p class="caption">"By hand"</p>
    <table>
      <caption>"In columns, as if nothing were skipped"</caption>
      <thead>
        <tr>
          <td colspan="2"></td>
          for unit in ["hr", "min", "sec", "fr"] { <th scope="col">{unit}</th> }
        </tr>
      </thead>
      <tbody>
        for row in words.rows(question, sum) {
          <tr class="is-{row.role.name}">
            <th scope="row">{row.name}</th>
            <td>{row.sign}</td>
            for at, cell in row.cells key at { <td>{cell}</td> }
          </tr>
        }
      </tbody>
    </table>
    <div class="steps">
      for line in words.carrying(question.rate, sum) { <p class="carrying">{line}</p> }
      for line in words.correcting(question, sum) { <p class="correcting">{line}</p> }
      <p class="conclusion">"Answer: " <b>{write_label(question.rate, sum.answer)}</b></p>
    </div>
  </section>
}
