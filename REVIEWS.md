# Reviews

## 2027-01-09, at b617842

I tried the released page in Chromium, against a model that reads only what's on the screen.

- In 6,000 questions, 4,828 of them programme sums, the marking, the figures and the slots' names were all
  right. Slot sums were 22% of the starts and ends for someone who's always right.
- I made each slip in columns, and the five of a programme sum, in thousands of those questions. For slips
  1, 2, 3 and 5, and for lengths, the count on the filmstrip ended on what was typed.
- I found nothing wrong with double clicks, a held Enter, huge counts, reloads, two tabs, sorted results and
  their replay, dragging off the filmstrip, the light table at the ends of the day, or a 320 px screen. Full
  storage gives a warning.

### Bugs

**1. A slip in the frames carry isn't found when the end frame's 1 is all that makes the carry.** The wrong
boundary is practiced, or the filmstrip opens at the wrong second. Such a carry came in 7 of 277 slot sums,
and the ticket's case 2 has one: at 23.976 fps, a clip ends at 03:10:05:23, included, and is 00:45:00:00
long, so it starts at 02:25:06:00. The page's working says "Frames: 23 − 0 + 1 = 24. Carry a second".

| Typed | The right response | What the page did |
|-|-|-|
| 02:25:05:00 | Name the lost carry, open at 02:25:05:23 → 02:25:06:00, and practice frame carries. | It said "none of the usual slips gives it", and blamed the boundary that was being tested. On the end frame, it opened 45 minutes away, made that a trouble spot, and left frame carries "Solid". |
| 02:25:05:24 | Open at the same place, where the frames weren't carried. | It blamed frame carries, but opened a second later, with the answer off the screen, and taught "02:25:06:23 is followed by 02:25:07:00". |

SPEC.md says that the filmstrip opens where the answer strayed, and that later questions cluster on that
kind of boundary. Each of these is a single slip that the page names in other sums, and README.md doesn't
list it among those that go unnamed. The page made these two itself, and gave "none of the usual slips" for both:

- At 25 fps, a clip ends at 08:42:11:24, included, and is 00:11:00:00 long. Type 08:31:11:00 for 08:31:12:00.
- At 24 fps, a clip starts at 01:47:16:00, and is 00:22:00:00 long, included. Type 02:09:16:23 for
  02:09:15:23, which is a lost borrow.

It needn't be a slot. At 25 fps, from 01:00:10:00 to 01:20:30:24, included, type the length 00:20:20:00 for
00:20:21:00.

**2. A slot sum can test minutes and hours at drop-frame, which README.md rules out.** This does no harm, and
the sentence may be what's wrong. It says that those only come at 23.976, 24, 25 and 50 fps. After a
programme sum at 29.97 drop-frame was blamed on minutes and hours, the third on that trouble spot started at
11:38:50;29 and was "A 90-minute slot", included. It was marked rightly.

### For the owner to decide

README.md names each of these gaps, so I don't count them as bugs.

- **Should a lost carry of the seconds be named at drop-frame, when the frames are right?** At 59.94,
  02:05:53;14 plus 00:26:26;20, included, ends at 02:32:19;33. Typing 02:31:19;33, just a minute short, gets
  "none of the usual slips gives it", and here practice on tenth minutes. Only 02:31:19;29 is named. This
  left 222 of 525 lost carries of the seconds unnamed, in additions that needed no correction, at all rates.
- **Should slip 2 be told from slip 1?** A third of its wrong answers (594 of 1,714) are slip 1's too. Then
  someone who skips too often is told "You get that by never skipping a label".
- **Should two slips at once be looked for?** At 29.97 drop-frame, 10 frames from 01:00:59;25, included, end
  at 01:01:00;06. Ignoring the skip and the ending gives 01:01:00;05, which is blamed on frame carries.
- **Should "Solid" need more rates?** Of 60 people who always count 25 frames to a second at 24 fps, 16 were
  solid on all five boundaries after 15 questions.
- **Should the page say when a save can't be read?** One that's cut short opens as a new drill, without a word.

## 2027-01-09, a second look, at d321d2b

The code hasn't changed since the review above, so its bugs stand. I tried the released page in Chromium,
where that review hadn't looked.

- The working by hand was right in 6,000 programme sums: its columns, carries, skips and correction.
- In 9,000 questions with 1,572 wrong answers, practice kept to the latest trouble, its rate and ending, and
  the easier third. After a slip in a column, the count on the filmstrip ended on what was typed. The results
  of all 750 rounds held what had been answered.
- Twenty saves that the page's first version made opened as they were left, and played on. A tab that was still
  running that version didn't overwrite a newer save.
- I found nothing wrong with dragging by touch, the slider's keys, odd text in the light table, or going Back
  after another tab had moved on. Blocked storage gives a warning, and the drill goes on.
- I tried windows from 320 to 1,920 px wide, and the browser's larger font sizes, which found bugs 1 and 3.

### Bugs

**1. With a larger font in the browser, a question doesn't show whether its end frame is included.** Set
Chromium's font size to "Very large" (24 px), in a window 1,366 px wide. Get a question that asks for a length,
such as from 01:04:12;15 to 01:04:12;19 at 29.97 drop-frame, excluded.

- SPEC.md says that each question says whether its end frame is included. This one's answer is 4 or 5 by that alone.
- The page shows the start, the end and "29.97 fps drop-f". The end frame's box is wholly cut off, nothing
  hints at it, and it can't be scrolled to. Typing 5 is marked wrong, and makes the end frame a trouble spot.

In 300 questions there, the word "Included" or "Excluded" was wholly hidden in 69, all of them lengths, and
partly in 160. For the question above, it's hidden from 1,150 to 1,440 px. At "Large" (20 px), it's hidden at
1,150 and 1,200 px, and most of it is at 1,280. The default size is fine.

**2. A lost carry of the frames isn't found at drop-frame, when the correction goes back across that second.**
The wrong boundary is practiced. This is like the first review's bug 1, but needs no end frame. At 29.97
drop-frame, a clip starts at 04:28:13;16 and is 00:14:22;14 long, excluded, so it ends at 04:42:35;28. The page's
working says "Frames: 16 + 14 = 30. Carry a second", and then "take off 2". Do just that, but forget the carry,
and type 04:42:34;28.

- It should name the lost carry, open at a new second, and practice frame carries. README.md says that a slip
  in a column is taken to leave the correction alone, and doesn't list this among those that go unnamed.
- It said "That's 30 frames too early, and none of the usual slips gives it". It opened at 04:42:00;02, taught
  the rule for skipped labels, which had been followed, and made them a trouble spot. Frame carries stayed "Solid".

A lost borrow goes the same way. At 59.94, for a clip that ends at 04:31:05;13, excluded, and is 00:59:02;17
long, type the start 03:32:04;00 for 03:32:03;00. The page asked 38 such sums, among 1,617 at drop-frame whose
frames carry or borrow. I lost the carry in each, and none was named.

**3. On a tablet or in half a screen, a round's results cut the frames off every timecode.** Finish a round at
the default font size, in a window from 770 to 1,024 px wide. At 25 fps, for a clip that starts at 10:02:17:09
and is 00:22:00:00 long, included, type 10:24:17:09.

- "You said" should read 10:24:17:09, and "Answer" 10:24:17:08. Most slips differ only in the frames.
- Both read "10:24:17:…" at 1,024 px, so a wrong answer looks the same as the right one. The replay has them in
  full, and so does the table at 768 px or less, and at 1,050 px or more.

### For the owner to decide

- **Should a programme sum on frame carries always carry in its columns?** README.md says that it "has a carry
  in its frames". In 16 of 370 at drop-frame, only the correction crosses a second, as in 01:15:45;26 moved later
  by 00:23:50;02 at 29.97. Someone who only loses carries in the columns gets those right.

## Since then

The bugs in both reviews are mended, and the owner has answered their questions. README.md has the rules as they now stand.
