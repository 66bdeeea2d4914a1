# Reviews

## 2027-01-09, at b617842

I tried the released page in Chromium, against a model that reads only what's on the screen.

- In 6,000 questions, 4,828 of them programme sums, the marking, the figures and the slots' names were all
  right. Slot sums were 22% of the starts and ends for someone who's always right.
- I made each slip in columns, and the five of a programme sum, in thousands of those questions. For slips
  1, 2, 3 and 5, and for lengths, the count on the filmstrip ended on what was typed.
- I found nothing wrong with double clicks, a held Enter, huge counts, reloads, two tabs, sorted results and
  their replay, dragging off the filmstrip, the light table at the ends of the day, or a 320 px screen. Full
  storage gives a warning.

### Bugs

**1. A slip in the frames carry isn't found when the end frame's 1 is all that makes the carry.** The wrong
boundary is practiced, or the filmstrip opens at the wrong second. Such a carry came in 7 of 277 slot sums,
and the ticket's case 2 has one: at 23.976 fps, a clip ends at 03:10:05:23, included, and is 00:45:00:00
long, so it starts at 02:25:06:00. The page's working says "Frames: 23 − 0 + 1 = 24. Carry a second".

| Typed | The right response | What the page did |
|-|-|-|
| 02:25:05:00 | Name the lost carry, open at 02:25:05:23 → 02:25:06:00, and practice frame carries. | It said "none of the usual slips gives it", and blamed the boundary that was being tested. On the end frame, it opened 45 minutes away, made that a trouble spot, and left frame carries "Solid". |
| 02:25:05:24 | Open at the same place, where the frames weren't carried. | It blamed frame carries, but opened a second later, with the answer off the screen, and taught "02:25:06:23 is followed by 02:25:07:00". |

SPEC.md says that the filmstrip opens where the answer strayed, and that later questions cluster on that
kind of boundary. Each of these is a single slip that the page names in other sums, and README.md doesn't
list it among those that go unnamed. The page made these two itself, and gave "none of the usual slips" for both:

- At 25 fps, a clip ends at 08:42:11:24, included, and is 00:11:00:00 long. Type 08:31:11:00 for 08:31:12:00.
- At 24 fps, a clip starts at 01:47:16:00, and is 00:22:00:00 long, included. Type 02:09:16:23 for
  02:09:15:23, which is a lost borrow.

It needn't be a slot. At 25 fps, from 01:00:10:00 to 01:20:30:24, included, type the length 00:20:20:00 for
00:20:21:00.

**2. A slot sum can test minutes and hours at drop-frame, which README.md rules out.** This does no harm, and
the sentence may be what's wrong. It says that those only come at 23.976, 24, 25 and 50 fps. After a
programme sum at 29.97 drop-frame was blamed on minutes and hours, the third on that trouble spot started at
11:38:50;29 and was "A 90-minute slot", included. It was marked rightly.

### For the owner to decide

README.md names each of these gaps, so I don't count them as bugs.

- **Should a lost carry of the seconds be named at drop-frame, when the frames are right?** At 59.94,
  02:05:53;14 plus 00:26:26;20, included, ends at 02:32:19;33. Typing 02:31:19;33, just a minute short, gets
  "none of the usual slips gives it", and here practice on tenth minutes. Only 02:31:19;29 is named. This
  left 222 of 525 lost carries of the seconds unnamed, in additions that needed no correction, at all rates.
- **Should slip 2 be told from slip 1?** A third of its wrong answers (594 of 1,714) are slip 1's too. Then
  someone who skips too often is told "You get that by never skipping a label".
- **Should two slips at once be looked for?** At 29.97 drop-frame, 10 frames from 01:00:59;25, included, end
  at 01:01:00;06. Ignoring the skip and the ending gives 01:01:00;05, which is blamed on frame carries.
- **Should "Solid" need more rates?** Of 60 people who always count 25 frames to a second at 24 fps, 16 were
  solid on all five boundaries after 15 questions.
- **Should the page say when a save can't be read?** One that's cut short opens as a new drill, without a word.
