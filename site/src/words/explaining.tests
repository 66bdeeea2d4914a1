import random
import ../rules/boundary { seam_of }
import ../rules/compose { Level, question_about }
import ../rules/diagnosis { diagnose }
import ../rules/drill { Turn }
import ../rules/helpers { act, between, episode, film, label, long_move, non_drop_episode }
import ../rules/strip { opening_seam, strip_of }

fn explained(question: Question, answer: Figure) -> Text {
  stray = diagnose(question, none, answer)
  boundary = stray.boundary else return cause(question, answer, stray)
  "{cause(question, answer, stray)} {rule(question, boundary, stray.seam)}"
}

test "a slip is explained with the rule at its seam" {
  carry = between(:fps_23_976, :move_later, "01:00:10:20", "01:00:11:06")
  expect explained(carry, label("01:00:11:00"))
    == "You get that by letting a second’s frames run to :29. At 23.976 fps, a second’s frames run from :00 to :23. So 01:00:10:23 is followed by 01:00:11:00."
  expect explained(carry, label("01:00:10:06"))
    .starts_with("You get that by forgetting to carry one to the seconds.")
  expect explained(Question { ..carry, ask: :move_earlier }, label("01:00:11:20"))
    .starts_with("You get that by borrowing without taking one off the seconds.")

  skip = between(:drop_59_94, :next_frame, "00:00:59;59", "00:01:00;04")
  expect explained(skip, label("00:01:00;02"))
    == "You get that by skipping 2 labels at the new minute. Drop-frame skips the labels ;00 to ;03 at the start of each minute, except every tenth. So 00:00:59;59 is followed by 00:01:00;04."

  tenth = between(:drop_29_97, :next_frame, "00:09:59;29", "00:10:00;00")
  expect explained(tenth, label("00:10:00;02"))
    == "You get that by skipping 2 labels at the new minute. Minutes 00, 10, 20, 30, 40 and 50 keep all their labels, even in drop-frame. So 00:09:59;29 is followed by 00:10:00;00."

  non_drop = between(:fps_29_97, :next_frame, "00:00:59:29", "00:01:00:00")
  expect explained(non_drop, label("00:00:60:00"))
    == "You get that by treating the seconds as an ordinary number, which runs to 99. Seconds and minutes run from 00 to 59, and this rate never skips a label. So 00:00:59:29 is followed by 00:01:00:00."
}

test "a carry that's missed at a skip is explained with the skip too" {
  skip = between(:drop_29_97, :next_frame, "00:00:59;29", "00:01:00;02")
  (typed, carry) = each(
    ("00:00:59;30", "At 29.97 fps drop-frame, a second’s frames run from ;00 to ;29."),
    ("00:00:60;00", "Seconds and minutes run from 00 to 59."),
  )

  expect explained(skip, label(typed)).ends_with(
    "{carry} Drop-frame skips the labels ;00 and ;01 at the start of each minute, except every tenth. So 00:00:59;29 is followed by 00:01:00;02."
  )
}

type Carry = Boundary where it != :end_frame

test "a rule speaks of skipping just where its new second doesn't start at frame 0" (
  seed: u32,
  topic: Boundary,
  level: Level,
  blamed: Carry,
) {
  var rng = random.new(seed)
  question = question_about(topic, level, edit rng)
  seam = seam_of(question, blamed) else return
  said = rule(question, blamed, seam)
  expect said.contains("skips the labels") == not said.ends_with("00.")
}

test "each slip in a longer sum has its own words" {
  question = between(:fps_29_97, :move_later, "06:58:46:20", "07:01:10:08", unit: :timecode)
  (typed, making) = each(
    ("07:01:10:14", "skipping 2 labels at every new minute"),
    ("07:00:10:08", "forgetting to carry one to the minutes"),
    ("06:01:10:08", "forgetting to carry one to the hours"),
    ("06:61:10:08", "treating the minutes as an ordinary number, which runs to 99"),
    ("06:56:23:02", "counting in the wrong direction"),
  )

  expect explained(question, label(typed)).starts_with("You get that by {making}.")
}

test "each slip that runs through a programme has its own words" {
  (question, typed, making) = each(
    (episode(), "00:22:30;10", "never skipping a label, in both the film and the length"),
    (act(), "01:22:15;33", "skipping labels at tenth minutes too, in both the film and the length"),
    (
      film(),
      "01:02:40;18",
      "skipping 2 labels at a time instead of 4, in both the film and the length",
    ),
    (
      long_move(),
      "01:07:00;04",
      "skipping 4 labels at a time instead of 2, in both the film and the move",
    ),
    (episode(), "00:22:28;28", "counting the film rightly, but writing the length as non-drop"),
    (long_move(), "01:07:00;14", "counting the film rightly, but reading the move as non-drop"),
    (
      non_drop_episode(),
      "01:23:10:22",
      "skipping labels as drop-frame does, in both the film and the length",
    ),
    (act(), "01:22:15;25", "counting the labels that are skipped at one minute"),
  )

  expect explained(question, label(typed)).starts_with("You get that by {making}.")
}

test "a move that's a step short is explained from the frame that it starts at" {
  question = between(:fps_25, :move_earlier, "00:00:10:10", "00:00:10:15")
  expect explained(question, label("00:00:10:11"))
    == "You get that by counting the frame that you start from as a step. A move counts steps, so 00:00:10:15 is step 0."
}

test "the end frame is explained by its own label" {
  clip = between(:fps_25, :length, "00:00:00:10", "00:00:00:13")
  expect explained(clip, :frames(3))
    == "You get that by taking the end frame as excluded. The end frame is included, so 00:00:00:13 is the clip’s last frame."
  expect explained(Question { ..clip, ending: :excluded }, :frames(4))
    == "You get that by taking the end frame as included. The end frame is excluded, so the clip stops just before 00:00:00:13, at 00:00:00:12."
  next = between(:fps_25, :next_frame, "00:00:00:10", "00:00:00:11")
  expect explained(next, label("00:00:00:10")).ends_with("so 00:00:00:10 is the clip’s last frame.")
}

test "an answer that no slip gives is measured" {
  clip = between(:fps_25, :length, "00:00:00:10", "00:00:00:13")
  expect explained(clip, :frames(5))
    == "That’s 1 frame too long, and none of the usual slips gives it."
  end = Question { ..clip, ask: :end }
  expect explained(end, label("00:00:00:02")).starts_with("That’s 11 frames too early,")
  expect explained(Question { ..clip, ask: :start }, label("00:00:00:12"))
    .starts_with("That’s 2 frames too late,")
  expect explained(end, label("25:00:00:02")) == "There’s no such timecode at 25 fps."
}

test "the sum in whole frames adds up for each ask and ending" {
  clip = between(:fps_25, :length, "00:01:00:20", "00:01:02:05")
  excluded = Question { ..clip, ending: :excluded }
  expect in_whole_frames(clip)
    == ["00:01:00:20 is frame 1,520", "00:01:02:05 is frame 1,555", "1,555 − 1,520 + 1 = 36"]
  expect in_whole_frames(excluded)[2] == "1,555 − 1,520 = 35"
  expect in_whole_frames(Question { ..clip, ask: :end, unit: :timecode }) == [
    "00:01:00:20 is frame 1,520",
    "00:00:01:11 is 36 frames",
    "1,520 + 36 − 1 = 1,555",
    "which is 00:01:02:05",
  ]
  expect in_whole_frames(Question { ..excluded, ask: :end })[1] == "1,520 + 35 = 1,555"
  expect in_whole_frames(Question { ..clip, ask: :start })[1] == "1,555 − 36 + 1 = 1,520"
  expect in_whole_frames(Question { ..excluded, ask: :start })[1] == "1,555 − 35 = 1,520"
  expect in_whole_frames(Question { ..clip, ask: :move_earlier })[1] == "1,555 − 35 = 1,520"
}

test "any reply to any question can be explained and drawn" (turn: Turn) {
  question = copy turn.question
  expect in_whole_frames(question).size >= 2
  if turn.stray() is some(stray) {
    if turn.answer() is some(answer) { expect cause(question, answer, stray).ends_with(".") }
    if stray.boundary is some(boundary) {
      expect rule(question, boundary, stray.seam).ends_with(".")
    }
  }

  _ = strip_of(turn).is_astray(opening_seam(turn))
}
