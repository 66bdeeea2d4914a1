#!/usr/bin/env python3
"""Looks for words that are cut off, in the built page.

This drives Chromium itself, since a page test can't change the browser's font size.
"""
import functools
import http.server
import json
import os
import re
import shutil
import subprocess
import sys
import tempfile
import threading

FONTS = [16, 20, 24]
WIDTHS = range(320, 1921, 40)

# The labels in a second, and how many of them are skipped at the start of most minutes.
RATES = {
    "fps_23_976": (24, 0),
    "fps_25": (25, 0),
    "fps_29_97": (30, 0),
    "drop_29_97": (30, 2),
    "drop_59_94": (60, 4),
}

# The words in `scope` that stick out of the window, or of any box around them. A box that scrolls
# sideways counts, since nothing says that there's more in it. So does a timecode that's broken over
# two lines. Words for screen readers don't.
FIND_CUT_OFF = """async scope => {
  await new Promise(requestAnimationFrame)
  if (!document.querySelector(scope)) throw Error(`There's no ${scope}.`)
  const cut = [], walker = document.createTreeWalker(document.body, NodeFilter.SHOW_TEXT)
  for (let text; text = walker.nextNode();) {
    if (!text.data.trim() || !text.parentElement.closest(scope)) continue
    if (text.parentElement.closest(".sr-only")) continue
    const range = document.createRange()
    range.selectNode(text)
    const words = range.getBoundingClientRect()
    if (words.width == 0) continue
    let fits = words.left >= 0 && words.right <= document.documentElement.clientWidth
    if (/^[0-9:;]{11}$/.test(text.data)) fits &&= range.getClientRects().length == 1
    for (let around = text.parentElement; around; around = around.parentElement) {
      const box = around.getBoundingClientRect(), style = getComputedStyle(around)
      if (style.display == "contents") continue
      const inset = style.textOverflow == "ellipsis" ? parseFloat(style.paddingRight) : 0
      fits &&= words.left >= box.left - 0.5 && words.right <= box.right - inset + 0.5
      if (style.overflowY == "hidden" || style.overflowY == "clip") {
        fits &&= words.top >= box.top - 1 && words.bottom <= box.bottom + 1
      }
      if (around.matches("dialog")) break
    }
    if (!fits) cut.push(text.data)
  }
  for (const cell of document.querySelectorAll(`:is(${scope}) td`)) {
    // A card's heading isn't text. It hangs in its cell's padding.
    const hang = -parseFloat(getComputedStyle(cell, "::before").marginLeft)
    if (hang > parseFloat(getComputedStyle(cell).paddingLeft)) cut.push(cell.dataset.label)
  }
  return cut
}"""

WAIT_FOR = """async selector => {
  while (!document.querySelector(selector)) await new Promise(done => setTimeout(done, 10))
  await Promise.allSettled(document.getAnimations().map(animation => animation.finished))
}"""


class Site(http.server.SimpleHTTPRequestHandler):
    def log_message(self, *_):
        pass


class Tab:
    """Chromium's only tab, driven through the pipes that it expects at 3 and 4."""

    def __init__(self, chromium, profile, address):
        flags = ["--headless", "--remote-debugging-pipe", f"--user-data-dir={profile}"]
        if os.geteuid() == 0:
            flags.append("--no-sandbox")  # Chromium won't start for root otherwise.
        self.browser = subprocess.Popen(
            ["sh", "-c", 'exec "$@" 3<&0 4>&1 >/dev/null 2>&1', "sh", chromium, *flags],
            stdin=subprocess.PIPE,
            stdout=subprocess.PIPE,
        )
        self.address, self.unread, self.calls, self.session = address, b"", 0, {}
        target = self.call("Target.createTarget", url="about:blank")
        self.session = self.call("Target.attachToTarget", flatten=True, **target)
        self.call("Page.enable")
        self.visit()

    def close(self):
        self.browser.stdin.close()
        self.browser.wait()

    def receive(self, is_wanted):
        while True:
            while b"\0" not in self.unread:
                self.unread += self.browser.stdout.read1() or sys.exit("Chromium has stopped.")
            text, _, self.unread = self.unread.partition(b"\0")
            if is_wanted(message := json.loads(text)):
                return message

    def call(self, method, **params):
        self.calls += 1
        request = {"id": self.calls, "method": method, "params": params, **self.session}
        self.browser.stdin.write(json.dumps(request).encode() + b"\0")
        self.browser.stdin.flush()
        reply = self.receive(lambda message: message.get("id") == self.calls)
        assert "result" in reply and "exceptionDetails" not in reply["result"], reply
        return reply["result"]

    def run(self, function, argument=None):
        code = f"({function})({json.dumps(argument)})"
        reply = self.call("Runtime.evaluate", expression=code, awaitPromise=True, returnByValue=True)
        return reply["result"].get("value")

    def visit(self):
        self.call("Page.navigate", url=self.address)
        self.receive(lambda message: message.get("method") == "Page.loadEventFired")

    def open_saved(self, drill):
        self.run("saved => localStorage.setItem('drill', saved)", json.dumps(drill))
        self.visit()
        self.run(WAIT_FOR, ".panel")

    def open_replay(self, number):
        self.run("button => document.querySelector(button).click()", f"[aria-label$=' {number}']")
        self.run(WAIT_FOR, "dialog[open]")

    def text_of(self, selector):
        return self.run("selector => document.querySelector(selector).innerText", selector)

    def cut_off(self, scope, font, widths):
        """A line for each width at which some words in `scope` are cut off."""
        self.call("Page.setFontSizes", fontSizes={"standard": font})
        assert self.run("() => getComputedStyle(document.documentElement).fontSize") == f"{font}px"
        for width in widths:
            window = {"width": width, "height": 800, "deviceScaleFactor": 1, "mobile": False}
            self.call("Emulation.setDeviceMetricsOverride", **window)
            if words := self.run(FIND_CUT_OFF, scope):
                yield f"{scope}, {width} px wide, {font} px font: {' | '.join(dict.fromkeys(words))}"


def fields_of(label):
    return [int(field) for field in re.split("[:;]", label)]


def count_of(rate, label):
    """A save keeps a label as the number of frames that come before it."""
    per_second, skipped = RATES[rate]
    hours, minutes, seconds, frames = fields_of(label)
    minute = 60 * hours + minutes
    return (60 * minute + seconds) * per_second + frames - (minute - minute // 10) * skipped


def turn(rate, ask, ending, unit, early, late, reply="waiting"):
    question = dict(rate=rate, ask=ask, ending=ending, unit=unit)
    question.update(early=count_of(rate, early), late=count_of(rate, late))
    return {"plan": "easier", "question": question, "reply": reply}


def typed(label):
    fields = zip(["hours", "minutes", "seconds", "frames"], fields_of(label))
    return {"answered": {"timecode": dict(fields)}}


def finished_round(turns):
    return {"earlier": turns[:-1], "current": turns[-1], "is_round_over": True}


# Each arrangement of figures that a question can have, with the longest words for it. The two
# labels are the ends of the stretch that it's about, whichever of them it shows.
QUESTIONS = [
    ("drop_29_97", "next_frame", "included", "frames", "00:00:59;29", "00:01:00;02"),
    ("drop_59_94", "length", "excluded", "timecode", "01:03:57;08", "02:07:54;20"),
    ("drop_59_94", "end", "excluded", "timecode", "01:03:57;08", "03:03:57;08"),  # A 120-minute slot.
    ("fps_29_97", "start", "included", "frames", "01:01:06:20", "01:56:40:00"),
    ("drop_29_97", "move_earlier", "excluded", "timecode", "01:01:10;10", "01:56:47;00"),
]


def a_larger_font_leaves_the_end_frame_in_view(tab):
    clip = turn("drop_29_97", "length", "excluded", "frames", "01:04:12;15", "01:04:12;19")
    tab.open_saved({"current": clip})
    for words in ["01:04:12;15", "01:04:12;19", "29.97 fps drop-frame", "Excluded"]:
        assert words in tab.text_of(".slate"), words
    yield from tab.cut_off(".slate", 24, [1150, 1366, 1440])
    yield from tab.cut_off(".slate", 20, [1200])


def every_question_and_its_replay_is_whole(tab):
    for question in QUESTIONS:
        tab.open_saved({"current": turn(*question)})
        for font in FONTS:
            yield from tab.cut_off(".panel", font, WIDTHS)
        tab.open_saved(finished_round([turn(*question, reply="asked_to_see")]))
        tab.open_replay(1)
        for font in FONTS:
            yield from tab.cut_off("dialog :is(h2, .slate, .length-note, .outcome)", font, WIDTHS)


def a_replays_filmstrip_and_solution_are_whole(tab):
    # The film runs off both sides of the window, so this looks at the frame that it opens on.
    scope = "dialog :is(.why, li:has(.seam) :is(.label, .notes), .transport, .longhand, .whole-frames)"
    end = ("drop_59_94", "end", "included", "timecode", "02:05:53;14", "02:32:19;33")
    start = ("fps_23_976", "start", "included", "timecode", "02:25:06:00", "03:10:05:23")
    for played in [turn(*end, typed("02:31:19;33")), turn(*start, typed("02:25:05:00"))]:
        tab.open_saved(finished_round([played]))
        tab.open_replay(1)
        for font in FONTS:
            yield from tab.cut_off(scope, font, WIDTHS)


def a_tablet_shows_the_frames_in_the_results(tab):
    question = ("fps_25", "end", "included", "timecode", "10:02:17:09", "10:24:17:08")
    slot = turn(*question, reply=typed("10:24:17:09"))
    tab.open_saved(finished_round([slot, turn(*QUESTIONS[-1], reply="asked_to_see")]))
    for words in ["10:24:17:09", "10:24:17:08", "The end frame"]:
        assert words in tab.text_of("tbody tr"), words
    yield from tab.cut_off("table", 16, [770, 800, 1024])


def every_heading_and_entry_in_the_results_is_whole(tab):
    move = ("drop_29_97", "move_earlier", "excluded", "frames", "00:00:59;20", "00:01:00;12")
    length = ("drop_59_94", "length", "excluded", "frames", "01:03:57;08", "01:03:57;18")
    turns = [turn(*question, reply="asked_to_see") for question in QUESTIONS * 2]
    # This is blamed on "Minutes and hours", which is the longest result.
    turns.append(turn(*move, reply=typed("00:01:59;20")))
    for count in [12, 2**63 - 1]:
        tab.open_saved(finished_round([turn(*length, reply={"answered": {"frames": count}}), *turns]))
        for font in FONTS:
            yield from tab.cut_off(".panel", font, WIDTHS)
        assert "Minutes and hours" in tab.text_of("tbody tr:last-of-type")
        tab.open_replay(1)
        for font in FONTS:
            yield from tab.cut_off("dialog .outcome", font, WIDTHS)


CHECKS = [
    a_larger_font_leaves_the_end_frame_in_view,
    every_question_and_its_replay_is_whole,
    a_replays_filmstrip_and_solution_are_whole,
    a_tablet_shows_the_frames_in_the_results,
    every_heading_and_entry_in_the_results_is_whole,
]


def main():
    names = [os.environ.get("CHROME_PATH", ""), "chromium", "chromium-browser", "google-chrome"]
    chromium = next(filter(None, map(shutil.which, names)), None) or sys.exit("Chromium is missing.")
    site = functools.partial(Site, directory=os.environ["SITE"])
    server = http.server.ThreadingHTTPServer(("127.0.0.1", 0), site)
    threading.Thread(target=server.serve_forever, daemon=True).start()
    with tempfile.TemporaryDirectory(ignore_cleanup_errors=True) as profile:
        tab = Tab(chromium, profile, f"http://127.0.0.1:{server.server_port}/")
        try:
            faults = [f"{check.__name__}: {fault}" for check in CHECKS for fault in check(tab)]
        finally:
            tab.close()
    if faults:
        sys.exit("\n".join([*faults[:20], f"Words are cut off in {len(faults)} layouts."]))


if __name__ == "__main__":
    main()
