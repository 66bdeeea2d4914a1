// Finds a frame from what someone types, and describes it.
import ../rules/notation { read_count, read_label, write_label }
import ../rules/pace { lag_ms }
import ../rules/rate { Rate }
import ../rules/timecode { Label, count_of, first_label_of }
import ./explaining

// `count` is where to take the filmstrip, and `note` says why it isn't just what was asked for.
pub data Lookup { count: Int?, note: Text = "" }

pub fn look_up(rate: Rate, text: Str) -> Lookup {
  if read_label(text) is some(label) { return look_up_label(rate, label) }
  count = read_count(text)
    else return refuse("Type a label such as 01:02:03:04, or a frame count such as 1800.")
  if rate.has_frame(count) { return Lookup { count } }
  refuse("The day’s last frame at this rate is {(rate.per_day() - 1).with_commas()}.")
}

fn look_up_label(rate: Rate, label: Label) -> Lookup {
  flaw = label.flaw(rate) else return Lookup { count: count_of(rate, label) }
  match flaw {
    :frames_too_high => refuse(explaining.frames_rule(rate))
    :clock_too_high => refuse("Seconds and minutes run from 00 to 59.")
    :past_midnight => refuse("Hours run from 00 to 23.")
    :skipped => Lookup {
      count: count_of(rate, first_label_of(rate, label.hours, label.minutes, 0)),
      note: "{write_label(rate, label)} is skipped, so this is the next label that exists.",
    }
  }
}

fn refuse(note: Str) -> Lookup { Lookup { count: none, note } }

pub fn pace(rate: Rate, count: Int) -> Text {
  lag = lag_ms(rate, count)
  if lag == 0 { return "On time" }
  "{lag.abs() / 1000}.{(lag.abs() % 1000).zero_pad(3)} s {if lag > 0 { "behind" } else { "ahead" }}"
}

pub fn pace_rule(rate: Rate) -> Str {
  if rate.is_drop_frame() {
    return "No pictures are lost, and the labels keep pace with the clock."
  }

  if rate.runs_slow {
    return "The video runs a little slow, so the labels lose 3.6 seconds an hour."
  }

  "The labels keep exact time."
}
