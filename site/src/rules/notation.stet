// Writes the figures in questions and answers, and reads what people type.
import json { Json }
import ./rate { Rate }
import ./timecode { Field, Label }

// A length can be written either way, and a position is always timecode.
pub type Unit = timecode | frames

pub type Count = Int where it >= 0

pub type Figure = timecode(Label) | frames(Count)
pub Figure is Json

// Drop-frame has a semicolon before its frames.
pub fn write_label(rate: Rate, label: Label) -> Text {
  "{write_clock(label)}{write_frames(rate, label.frames)}"
}

pub fn write_clock(label: Label) -> Text {
  "{label.hours.zero_pad(2)}:{label.minutes.zero_pad(2)}:{label.seconds.zero_pad(2)}"
}

pub fn write_frames(rate: Rate, frames: Int) -> Text {
  "{if rate.is_drop_frame() { ";" } else { ":" }}{frames.zero_pad(2)}"
}

pub fn Figure.write(self, rate: Rate) -> Text {
  match self {
    :timecode(label) => write_label(rate, label)
    :frames(count) => count.with_noun("frame", "frames")
  }
}

const separators = ascii_set(":;., ")

// Reads four fields with any of the usual marks between them, or eight digits in a row, as they're
// typed on an edit suite's keypad.
pub fn read_label(text: Str) -> Label? {
  [hours, minutes, seconds, frames] = try read_fields(text) else return none
  Label { hours, minutes, seconds, frames }
}

// A length may leave out the fields that it starts with, so 3:12 is 3 seconds and 12 frames. A lone
// number isn't read, since nothing says whether 312 means that or 312 frames.
pub fn read_timecode_length(text: Str) -> Label? {
  match try read_fields(text) {
    [seconds, frames] => Label { hours: 0, minutes: 0, seconds, frames }
    [minutes, seconds, frames] => Label { hours: 0, minutes, seconds, frames }
    else => read_label(text)
  }
}

// Reads a whole number, which may have commas in it and the word "frames" after it.
pub fn read_count(text: Str) -> Int? {
  lower = text.trim().lower_ascii()
  number = lower.strip_suffix("frames") else lower.strip_suffix("frame") else lower
  groups = number.trim().split(',').list()
  if groups[0].is_empty() or groups[1..].any(group => group.size != 3) { return none }
  groups.join("").parse_digits(10)
}

fn read_fields(text: Str) -> List<Field>? {
  typed = text.trim().bytes
  parts = if typed.size == 8 and typed.all(byte => byte.is_digit()) {
    typed.chunks(2).list()
  } else {
    split_fields(typed)
  }

  var fields = List<Field>()
  for part in parts {
    if part.size > 2 { return none }
    fields.push(try Field.of(try part.parse_digits(10)))
  }

  fields
}

fn split_fields(typed: [u8]) -> List<[u8]> {
  var parts = List<[u8]>(), start = 0
  for at, byte in typed {
    if separators.has(byte) {
      parts.push(typed[start..at])
      start = at + 1
    }
  }

  parts.push(typed[start..])
  parts
}
