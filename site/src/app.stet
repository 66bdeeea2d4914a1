// Timecode Sums is a drill in adding and subtracting video timecodes.
import widgets/dialog
import ./session
import ./views/round_results { RoundResults }
import ./views/skills { Skills }
import ./views/turn_card { TurnCard }

view Page() {
  <div class="suite dark">
    <header class="masthead">
      <hgroup>
        <h1>"Timecode Sums"</h1>
        <p>"Add and subtract timecodes, and find the frame where your count goes wrong."</p>
      </hgroup>
    </header>
    <main class="sections">
      if session.drill.is_round_over {
        <RoundResults drill={session.drill}/>
      } else {
        <TurnCard drill={session.drill}/>
      }
      <Skills coach={session.drill.coach}/>
    </main>
    <dialog.ConfirmDialog/>
  </div>
}
