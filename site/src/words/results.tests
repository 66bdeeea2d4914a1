import ../rules/drill { Reply }
import ../rules/helpers { between, drop_frame_step, label }
import ../rules/question { Question }

fn turn(question: Question, reply: Reply) -> Turn { Turn { plan: :easier, question, reply } }

test "each row says what was asked, what was answered and what went wrong" {
  clip = between(:fps_25, :length, "00:00:10:20", "00:00:11:05")
  step = between(:fps_25, :next_frame, "00:00:10:24", "00:00:11:00")
  listed = rows([
    turn(clip, :answered(:frames(11))),
    turn(Question { ..clip, ask: :end }, :answered(label("00:00:11:06"))),
    turn(Question { ..clip, ask: :start }, :asked_to_see),
    turn(Question { ..clip, ask: :move_later }, :answered(label("00:00:10:10"))),
    turn(Question { ..clip, ask: :move_earlier }, :answered(label("00:00:11:20"))),
    turn(step, :answered(label("00:00:10:25"))),
    turn(Question { ..step, ask: :last_frame, ending: :excluded }, :answered(label("00:00:10:24"))),
  ])

  expect listed.map(
    row => "{row.number} | {row.question} | {row.given} | {row.right} | {row.result}"
  )
    == [
      "1 | Length | 11 frames | 11 frames | Right",
      "2 | End | 00:00:11:06 | 00:00:11:05 | The end frame",
      "3 | Start | Shown | 00:00:10:20 | Not answered",
      "4 | Move later | 00:00:10:10 | 00:00:11:05 | Miscounted",
      "5 | Move earlier | 00:00:11:20 | 00:00:10:20 | Frame carries",
      "6 | Next frame | 00:00:10:25 | 00:00:11:00 | Frame carries",
      "7 | Last frame | 00:00:10:24 | 00:00:10:24 | Right",
    ]
}

test "of two trouble spots, the outlook names the latest, which is the one that's practiced next" {
  var coach = Coach()
  coach.note_slip(:rollover, drop_frame_step())
  coach.note_slip(:frame_carry, drop_frame_step())
  expect outlook(coach) == "The next round works on frame carries, with easier questions mixed in."
}

test "only a typed answer is said to be right or miscounted, and a boundary keeps its name" (
  played: Turn,
) {
  result = row(1, played).result
  if played.stray()?.boundary is some(blamed) {
    expect result == blamed.title
  } else if played.reply is :answered(typed) {
    expect result == if played.question.is_right(typed) { "Right" } else { "Miscounted" }
  } else {
    expect result == "Not answered"
  }
}
