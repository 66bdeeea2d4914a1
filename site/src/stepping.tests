// A slow model of someone who answers from the words of a question, by stepping a counter from
// label to label. It imports none of the page's rules, so that it can check them.

data Counting { per_second: Int, skips: Int, skips_tenths: Bool }

// `fields` are the hours, minutes, seconds and frames.
data Counter { fields: List<Int>, rate: Counting }

// Someone who's wrong about the rate skips `skips` labels, or skips at tenth minutes too, in the
// film and in a length alike. Or else they're only wrong about lengths.
pub data Mistake {
  skips: Int? = none,
  skips_tenths: Bool = false,
  has_non_drop_lengths: Bool = false,
}

fn counting_at(rate: Str, mistake: Mistake) -> Counting {
  fps = (rate.cut(' ').0.to_float() else panic("that isn't a rate")).round().to_int() else 0
  Counting {
    per_second: fps,
    skips: mistake.skips else (if rate.ends_with("drop-frame") { fps / 15 } else { 0 }),
    skips_tenths: mistake.skips_tenths,
  }
}

fn read_counter(text: Str, rate: Counting) -> Counter {
  fields = text.replace(";", ":")
    .split(':')
    .list()
    .map(field => field.to_int() else panic("that isn't a label"))
  Counter { fields, rate }
}

fn counter_at(text: Str, rate: Counting) -> Counter {
  counter = read_counter(text, rate)
  if counter.is_on_skipped_label() { panic("the question shows {text}, which is skipped") }
  counter
}

fn Counter.is_on_skipped_label(self) -> Bool {
  is_short = @fields[1] % 10 != 0 or (@rate.skips_tenths and @fields[0] + @fields[1] > 0)
  is_short and @fields[2] == 0 and @fields[3] < @rate.skips
}

// `direction` is 1 or -1.
fn Counter.step(edit self, direction: Int) {
  sizes = [24, 60, 60, @rate.per_second]
  for column in reverse 0..4 {
    moved = @fields[column] + direction
    @fields[column] = moved.floor_mod(sizes[column])
    if @fields[column] == moved { break }
  }

  if @is_on_skipped_label() { @step(direction) }
}

fn walk(from: Str, steps: Int, rate: Counting) -> Text {
  var counter = counter_at(from, rate)
  for _ in 0..steps.abs() {
    counter.step(if steps < 0 { -1 } else { 1 })
  }

  counter.fields.map(field => field.zero_pad(2)).join(":")
}

fn steps_between(from: Str, to: Str, rate: Counting) -> Int {
  var counter = counter_at(from, rate), steps = 0
  goal = counter_at(to, rate)
  while counter != goal {
    counter.step(1)
    steps += 1
  }

  steps
}

fn frames_in(length: Str, rate: Counting) -> Int {
  length.cut(' ').0.to_int() else steps_between("00:00:00:00", length, rate)
}

// Whether every figure on the slate exists for someone who makes this mistake.
pub fn can_read(slate: Map<Text, Text>, mistake: Mistake) -> Bool {
  rate = counting_at(slate["Rate"], mistake)
  not slate.any((_, shown) => shown.has(':') and read_counter(shown, rate).is_on_skipped_label())
}

pub fn solve(prompt: Str, slate: Map<Text, Text>, mistake: Mistake = Mistake {}) -> Text {
  rate = counting_at(slate["Rate"], mistake)
  lengths = if mistake.has_non_drop_lengths { Counting { ..rate, skips: 0 } } else { rate }
  end_counts = match slate["End frame"].cut(' ').0 {
    "included" => 1
    "excluded" => 0
    else => panic("the question doesn't say whether its end frame is included")
  }

  if slate.get("Moved later by") is some(shift) {
    return walk(slate["End before the move"], frames_in(shift, lengths), rate)
  }

  if slate.get("Moved earlier by") is some(shift) {
    return walk(slate["End before the move"], -frames_in(shift, lengths), rate)
  }

  if prompt.contains("next frame") { return walk(slate["End"], end_counts, rate) }
  if prompt.contains("last frame") { return walk(slate["End"], end_counts - 1, rate) }
  if prompt.contains("clip end?") {
    return walk(slate["Start"], frames_in(slate["Length"], lengths) - end_counts, rate)
  }

  if prompt.contains("clip start?") {
    return walk(slate["End"], end_counts - frames_in(slate["Length"], lengths), rate)
  }

  length = steps_between(slate["Start"], slate["End"], rate) + end_counts
  if prompt.contains("as timecode") { walk("00:00:00:00", length, lengths) } else { "{length}" }
}
