// How someone stands at each kind of boundary.
import widgets/dialog
import ../rules/boundary { Boundary }
import ../rules/coach { Coach, solid_streak }
import ../session

pub view Skills(coach: Coach) {
  <section aria-labelledby="skills">
    <header>
      <h2 id="skills" class="caption">"Your boundaries"</h2>
      <p>"A slip brings more of its kind, until you get three in a row right."</p>
      <button class="ghost small" on.click={await start_over()}>"Start over"</button>
    </header>
    <ul>
      for boundary in Boundary.all { <Tile coach={coach} boundary={boundary}/> }
    </ul>
    <p class="programmes">
      "Programme sums come while all five are solid, and to clear a trouble spot that one has found. "
      <b>"{coach.programmes.right} right of {coach.programmes.asked}"</b>
    </p>
  </section>
}

fn start_over() {
  detail = "This clears the round, and all that the drill has learned about your trouble spots."
  if await dialog.confirm(
    "Start over?",
    detail,
    accept: "Clear my progress",
    is_destructive: true,
  ) {
    session.start_over()
  }
}

view Tile(coach: Coach, boundary: Boundary) {
  skill = coach.skill(boundary)
  standing = coach.standing(boundary)

  <li class="is-{standing.name}">
    <h3>{boundary.title}</h3>
    <p class="gist">{gist(boundary)}</p>
    <div class="streak" role="img" aria-label="{skill.streak} of {solid_streak} in a row">
      for at in 0..solid_streak { <i class.earned={at < skill.streak}></i> }
    </div>
    <p class="record">
      <b>{standing.title}</b>
      if standing != :untried {
        " " <span>"{skill.right} right, {skill.slips.with_noun("slip", "slips")}"</span>
      }
    </p>
  </li>
}

// These are on screen during a question, so they don't give the rules away.
table gist(boundary: Boundary) -> Str {
  :skipped_labels => "Crossing a drop-frame minute"
  :frame_carry    => "From one second to the next"
  :end_frame      => "Whether the last frame counts"
  :rollover       => "Carries in the bigger columns"
  :tenth_minute   => "Drop-frame’s exception"
}
