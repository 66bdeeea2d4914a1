// Programme sums, as they're read off the page.
import test_tabs
import ./page_helpers { answer, get_right, open_with, text_of }
import ./rules/helpers {
  act, drop_frame_step, episode, film, film_at_25, long_move, long_sum, non_drop_episode,
  round_episode,
}

with test_tabs

test "each programme sum takes the answer that was worked out for it, after a reload too" {
  (question, figures, right) = each(
    (episode(), "01:00:40;10 | 01:23:10;20", "00:22:30;08"),
    (act(), "01:08:45;20 | 00:13:30;10", "01:22:15;29"),
    (film(), "02:47:10;30 | 01:44:30;10", "01:02:40;16"),
    (long_move(), "01:00:30;00 | 00:06:30;00", "01:07:00;02"),
    (round_episode(), "01:00:00;00 | 01:21:59;29", "00:22:00;02"),
    (non_drop_episode(), "01:00:40:10 | 00:22:30:10", "01:23:10:20"),
    (film_at_25(), "09:58:30:20 | 12:04:10:05", "02:05:39:11"),
  )

  tab = open_with(question)
  expect text_of(tab, ".figure dd") == figures
  get_right(tab)
  tab.reload()
  expect text_of(tab, "#verdict") == "Right. It’s {right}."
}

test "a drop-frame programme sum says how its length is written, and no other question does" {
  (question, note) = each(
    (
      film(),
      "A drop-frame length is written as the label that its count of frames has, from 00:00:00;00. So 35,964 frames is 00:10:00;00.",
    ),
    (
      long_move(),
      "A drop-frame move is written as the label that its count of frames has, from 00:00:00;00. So 17,982 frames is 00:10:00;00.",
    ),
    (non_drop_episode(), ""),
    (drop_frame_step(), ""),
  )

  expect text_of(open_with(question), ".length-note") == note
}

test "a length that shows :32 rules out 30 frames to a second in a programme sum, and only there" {
  (start, length, typed, cause) = each(
    (
      "01:20:10:28",
      "00:00:03:32",
      "01:20:10:08",
      "You get that by letting a second’s frames run to :29.",
    ),
    (
      "01:10:10:28",
      "00:10:03:32",
      "01:10:10:08",
      "That’s 20 frames too early, and none of the usual slips gives it.",
    ),
  )

  tab = open_with(long_sum(:fps_50, :start, start, "01:20:14:10", :excluded))
  expect text_of(tab, ".figure dd") == "01:20:14:10 | {length}"
  answer(tab, typed)
  expect text_of(tab, ".why strong") == cause
}
