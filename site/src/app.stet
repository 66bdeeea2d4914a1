// Timecode Sums is a drill in adding and subtracting video timecodes.
import widgets/dialog
import widgets/tabs
import ./session
import ./views/light_table { LightTable }
import ./views/round_results { RoundResults }
import ./views/skills { Skills }
import ./views/turn_card { TurnCard }

table Screen  | title: Str {
  drill       | "Drill"
  light_table | "Light table"
}

var screen = Screen.drill

view Page() {
  <div class="suite dark">
    <header class="masthead">
      <hgroup>
        <h1>"Timecode Sums"</h1>
        <p>"Add and subtract timecodes, and find the frame where your count goes wrong."</p>
      </hgroup>
      <tabs.Tabs
        id="screens"
        aria-label="Screens"
        items={Screen.all}
        selected={@screen}
        on.select={@screen = value}
      >
        view label(tab) { {tab.title} }
      </tabs.Tabs>
    </header>
    <main>
      <tabs.Panel id="screens">
        // The drill is only hidden, so that a half-typed answer survives a look at the light table.
        <div class="sections" hidden={@screen != :drill}><DrillScreen/></div>
        if @screen == :light_table { <LightTable/> }
      </tabs.Panel>
    </main>
    <dialog.ConfirmDialog/>
  </div>
}

view DrillScreen() {
  if session.drill.is_round_over {
    <RoundResults drill={session.drill}/>
  } else {
    <TurnCard drill={session.drill}/>
  }
  <Skills coach={session.drill.coach}/>
}
