# Timecode Sums

Timecode Sums is a drill in adding and subtracting video timecodes, for people who check where clips start
and end. When you get a sum wrong, it says what slip gives your answer, opens a filmstrip where your count
strayed, and then asks more questions of that kind. It's a web page with no server, written in Stet.

A timecode gives each frame a **label** of hours, minutes, seconds and frames. At 25 fps, 01:02:03:24 is
followed by 01:02:04:00. Two more things make the sums hard.

- **Drop-frame** skips some labels, so that the labels keep pace with the clock. No pictures are lost. At
  29.97 fps it skips ;00 and ;01 at the start of each minute, and at 59.94 fps it skips ;00 to ;03. Every tenth
  minute keeps all its labels. So at 29.97, 00:00:59;29 is followed by 00:01:00;02, but 00:09:59;29 is
  followed by 00:10:00;00.
- **An included end frame** is the clip's last frame, and an excluded one is the first frame after the clip. A
  clip from 00:00:00:10 to 00:00:00:12 has 3 frames if its end is included, and 2 if it's excluded.

## Try it

Run this in the project's folder, and open http://127.0.0.1:8080. It needs Node 22.15 or later. Stet's pages
are experimental, and this one has only been tried in Chromium.

    stet run --watch

Everyone gets the same first question. If you've been here before, choose "Start over" to see it.

> What’s the label of the next frame after this clip?

The clip ends at 00:00:59;29, at 29.97 fps drop-frame, and its end frame is included. Type `00:01:00;00`, which
is wrong, and press Enter. The page says:

> It’s 00:01:00;02, not 00:01:00;00.
>
> You get that by counting labels that are skipped. Drop-frame skips the labels ;00 and ;01 at the start of each
> minute, except every tenth. So 00:00:59;29 is followed by 00:01:00;02.

Below that, the filmstrip marks "You strayed here" between those two frames, with your count under the right
one. Choose "Next question", and the next one is headed "Practice: skipped labels".

These are the other commands.

    stet test              # runs the tests, some of which need Chromium
    stet test --scripts    # also looks for words that are cut off, and needs Python 3.10 or later
    stet prove             # proves the claims
    stet release           # writes the site to site/dist

## The rules

### Questions and answers

- A question asks for a length, a start, an end, where a moved clip ends, or the label of the next or the last
  frame. It says whether its end frame is included, never shows a skipped label, and never crosses midnight.
- The rates are 23.976, 24, 25, 29.97 non-drop, 29.97 drop-frame, 50 and 59.94 drop-frame.
- Most questions test one of five kinds of **boundary**: skipped labels, frame carries, the end frame, minutes
  and hours, and drop-frame's tenth minutes. An **easier question** is short, and crosses none.
- A **programme sum** spans at least 6 minutes and under 3 hours. Any other is a **shorter question**, and at
  drop-frame it's always under a minute long.
- `01:02:03:04`, `1.2.3.4` and `01020304` are the same label, and a semicolon is never required. A length in
  timecode can be shortened to `3:12`, and a length in frames is a whole number. What can't be read isn't marked.
- Answers are marked in whole frames, and a question takes one reply. "Show me" opens the filmstrip without an
  answer, and counts as a wrong one.
- A round has twelve questions, and its results can replay any of them. They name the boundary that each wrong
  reply was blamed on. If there's none, a wrong answer is "Miscounted", and "Show me" is "Not answered".

### Programme sums and slots

- A programme sum asks about a length, a start, an end or a move, in timecode. A drop-frame length or move is
  written as the label that its count of frames has, from 00:00:00;00, and the question says so.
- Acts (under 20 minutes), episodes (under an hour) and films come up as often as each other.
- One that tests frame carries has a carry in its frames, and one that tests minutes and hours has a carry in
  its seconds or its minutes. At drop-frame, that may come only in the correction for skipped labels.
- After any programme sum, and in its replay, the page shows its **longhand**, under the heading "By hand".
  That's the sum in columns, the labels that the film and the length skip, and the correction. It counts minutes
  as far as the answer, and says so if the correction ends in another minute than the columns do.
- A **slot** is a length of 11, 22, 24, 30, 44, 45, 52, 60, 90 or 120 minutes, with 00 for its seconds and its
  frames. At drop-frame only 30, 60, 90 and 120 are slots, since the others would be skipped labels, and
  00:22:00;02 isn't one.
- A question that gives a slot as its length says so, as in "A 22-minute slot", and so does its replay. A move
  doesn't, and nor does a question that asks for the length. In all else it's an ordinary programme sum.
- For someone who gets everything right, about one in five of the programme sums that ask for a start or an end
  has a slot. The 11-minute slot comes up most, since it's the only act.
- Slots are only drawn to test the end frame, at any rate, and minutes and hours, at 23.976, 24, 25 and 50 fps.
  Practice that goes back to a drop-frame rate can also test minutes and hours with one.

### Naming the slip

The page can't see how an answer was reached. It tries the usual **slips** in this order, names the first that
gives exactly what you typed, and blames a boundary for it. So a move that's one step short across a carry is
blamed on the carry.

| Slip | Blamed on |
|-|-|
| Taking the end frame the other way | The end frame |
| In a programme sum, never skipping | Skipped labels |
| In a programme sum, skipping at tenth minutes too | Tenth minutes |
| In a programme sum, skipping two labels at 59.94, or four at 29.97 drop-frame | Skipped labels |
| In a programme sum, counting the film rightly, but the length as non-drop | Skipped labels |
| In a programme sum, counting 29.97 non-drop as drop-frame | Minutes and hours |
| Skipping at minute after minute, at 23.976 or 29.97 non-drop | Minutes and hours |
| Skipping the wrong number of labels at one minute | Skipped labels or tenth minutes, or at non-drop, minutes and hours |
| Forgetting a carry of the seconds or the minutes, or letting them run to 99 | Minutes and hours |
| Forgetting a carry of the frames, or giving a second the wrong number of them | Frame carries |
| Forgetting a carry that the longhand makes | Frame carries for the frames, and otherwise minutes and hours |
| Counting the frame that a move starts from | The end frame |
| Counting in the wrong direction | No boundary |

- Of a programme sum's five slips, all but the non-drop length run right through it, in the film and the length
  alike.
- A programme sum that tests skipped labels always catches someone who never skips, and blames that boundary.
  Likewise one on tenth minutes catches skipping there too, and one on minutes and hours at 29.97 non-drop
  catches counting in drop-frame.
- A slip is left out if a given figure wouldn't exist under it. For a wrong number of frames to a second, the
  page looks at the label that the counting starts from, and only in a programme sum at the length or the move.
- A forgotten borrow counts as a forgotten carry. Any carry in a programme sum's longhand is named if you forget
  it and follow the rest. In a shorter sum of two timecodes, so is one that only the end frame's 1 makes.
- A slip in a column is taken to leave the correction for skipped labels alone, unless it keeps the person out
  of the last minute. In a programme sum, a forgotten carry is named either way.
- If no slip fits, the page says so, or says "There’s no such timecode" of an impossible label. It blames the
  boundary that such a label points to, or else the one that was being tested. An easier question tests none,
  so there a wrong answer may bring no practice.

These mistakes go unnamed, unless a slip happens to give the same answer.

- The page doesn't look for two slips at once, since one answer can't tell them from a single slip or from
  chance. If ignoring a skip and an included end frame looks like one slip in the frames, it names that one.
- It doesn't look for skipping at just some of several minutes, or at 24, 25 or 50 fps. Nor does it look for a
  non-drop length that's read as drop-frame while the film is counted rightly, or a carry where none is due.
- It leaves out a second that's taken to be so short that the frames carry twice, except when a shorter question
  asks for a length.
- In a shorter drop-frame sum, someone who forgets to carry into a new minute is taken to skip nothing there. So
  an answer that's exactly a minute short goes unnamed.
- Skipping at tenth minutes isn't named if the only tenth minute is the one whose first labels hold the answer,
  since the film doesn't cross it. The page never asks such a sum.

### The filmstrip

You can drag the filmstrip, or use its slider and buttons. Where it opens depends on the slip.

| After | It opens at |
|-|-|
| The other end frame | The clip's edge |
| One of a programme sum's five, or skipping at minute after minute | The first minute where the slip matters, counting from the given frame, or from the start for a length |
| A slip at one minute or in one column, such as a forgotten carry | The new second, minute or hour on the film that's nearest the answer, or the end for a length |
| A forgotten carry that the film doesn't make | The point where the columns carry, which is the clip's edge or a few frames from it, and may be outside the clip |
| Counting a move's first frame, or in the wrong direction | The first step |
| No slip that's named | The boundary that's blamed, or the answer if there's none |

- The film doesn't make a carry that only the end frame's 1 makes, or reach a minute that the correction goes
  back across. An answer whose frames are too high also opens where the columns carry, if the end frame's 1
  carries them.
- After a slip, the strip says "You strayed here". If you miscounted labels, your count runs under the right one,
  and ends on what you typed. After a non-drop length, a carry that the film doesn't make, or no named slip, it
  shows no count of yours, and only marks "The boundary".
- Someone who misreads a programme's length counts too many frames or too few. So their count ends at another
  frame than the answer, and "To your answer" goes there. When they measure a length, both counts are given in
  frames too.
- If a slip falls just before a length's excluded end, that end shows the length that you reached. In a shorter
  question it only does so after a forgotten carry, and otherwise shows nothing.

### Practice

- A boundary becomes **solid** after three right answers on it in a row. One that's blamed becomes a **trouble
  spot** until then, and each of its three is longer than the last. The latest trouble is practiced first, and
  every third question is an easier one.
- A trouble spot keeps the rate and the ending of the latest question that was blamed on it, whatever that was
  asked for. The first and the third of its three have that rate and ending.
- Any wrong reply to a question on a boundary starts its three again, so one that was solid goes back to "On the
  way". That holds even if the reply is blamed elsewhere or on nothing, which leaves the kept rate and ending
  alone. A wrong reply to any other question only restarts the boundary that it's blamed on.
- Any three that make a boundary solid meet its **traps**. Those are both drop-frame rates for skipped labels, and
  both endings for the end frame. For minutes and hours, it's a question at 29.97 non-drop that counting in
  drop-frame gets wrong, which has to be under a minute long and show no label that drop-frame skips.
- A trap is left to chance until the last question that's free to meet it. That's the second on a trouble spot,
  and otherwise the third.
- While all five boundaries are solid, every new question is a programme sum, and tests a boundary without
  naming it.
- Once a programme sum is blamed on a boundary, the third on that trouble spot is a programme sum too, through
  any later slips, until it clears. That one is headed "Programme sum", and names its boundary as all practice
  does. A boundary that was tested but not blamed is made solid again by three shorter questions.
- A line by the boundaries' tiles counts the programme sums that you've replied to, and those that were right.

### The light table, saving and layout

- The light table is a whole day of film at any rate. It converts labels and counts, and shows how far the labels
  are from the clock.
- Progress is kept in the browser and shared by its tabs, until you choose "Start over". A browser that's killed
  can lose the last minute of it, and a save that can't be read gives a new drill.
- A save is only loaded if its questions stay inside the day, its rows are in range, and each boundary can be
  asked at the rate that it has kept. Whether its history could really have happened isn't checked.
- A save from before slips and traps were kept still has what's solid, and its rows keep their counts. A row that
  had begun can finish without its traps, and a trouble spot keeps no rate or ending until its next slip.
- From 320 to 1,920 px wide, with the browser's font at 16, 20 or 24 px, nothing that a question states and
  nothing in a round's results is cut off. Where the results have no room for a table, each row is a card. The
  filmstrip's frames have one size, and so do the labels and counts under them.

## What's proved, and what's only tested

These are proved for every input, by claims in the files of site/src/rules that are named.

- **Labels** (timecode.stet, pace.stet). Each rate has just the labels that the standard gives it. Every label
  converts to a count and back unchanged, and so does every count of the day. A later label has a higher count.
  Drop-frame stays within 0.15 s of the clock all day.
- **Marking** (question.stet, drill.stet). An answer is right exactly when it follows from the question's figures
  and its end frame. A skipped or uncarried label is never right, and never given. A reply can't be changed.
- **Programme sums** (question.stet, slot.stet, longhand.stet). Just the questions within the limits above are
  programme sums. A slot is named exactly when the length shown is one, and its clip is that long to the frame,
  in timecode. The longhand starts from the question's figures, adds up, counts the skipped labels rightly and
  ends on the right answer.
- **Naming the slip** (diagnosis.stet, usual_slips.stet). The first slip on the question's list that gives your
  answer is named, and if there's none, the blame falls as described above. The other end frame is always named
  in a length, a start or an end. Never skipping is always named in a programme sum, unless the other end frame
  gives the same answer, and in a shorter question whose answer is a position. If you forget a carry in a
  programme sum's longhand, some slip that gives your answer is named. Frames that are too high are blamed on
  frame carries, if the question crosses a second.
- **Where the filmstrip opens** (diagnosis.stet, slip_list.stet, strip.stet). It's a boundary of the kind that's
  blamed, which the film crosses, or else a carry within a second of the answer, or of the end for a length.
  Counting a move's first frame opens at the first step, and a non-drop length at the first skip.
- **Your count** (straying.stet). After a slip that miscounts labels, it's right until that boundary, or any labels
  that you left out just before it. It's wrong at the next frame, unless it stops first. It ends on what you typed
  if that's a position, and for a length, after a slip that runs through a programme or a forgotten carry. A
  non-drop length and a carry that the film doesn't make show none.
- **Trouble spots** (drill.stet, compose.stet, course.stet). A blamed boundary becomes the latest trouble spot,
  and clears exactly when its three in a row are right. Each is longer than the last, in frames and in playing
  time, and the first and third have the kept rate and ending. Of any three questions while there's trouble, two
  cross the latest trouble's boundary, and one is an easier one.
- **Becoming solid** (trap.stet, drill.stet, course.stet). A row never counts more than the right answers since the
  last wrong one, and only makes a boundary solid if it meets the traps. Counting the non-drop trap as drop-frame
  always gets it wrong. Programme sums come just when the rules above say, a trouble spot that one found only
  clears on one, and each reply to one is counted once, and as right only if it was.
- **No panics,** which is Stet's word for crashes. There are none in making a question, finding the slip, opening
  the filmstrip, working out its counts or doing the longhand. The other proofs say nothing of a call that panics.

The proofs about rows leave out a slip that was made, or a row that had begun, in a save from before slips and
traps were kept. That a programme sum catches the slip that it's made for is checked on every call, since
programme.stet draws sums until one does. That one soon does is only tested.

These are only tested.

- **Reading what you type, and a question's words.** A model that shares no code with the page reads generated
  questions, steps from label to label, and has to be marked right. It won't answer one that doesn't state its end
  frame. Every label of the day is also written and read back, at every rate.
- **That the list has your slip,** beyond the cases above, and that a forgotten carry is named as one. Four models
  make slips in generated questions: by counting, in columns, right through a programme, and in the longhand. They
  check each slip's answer, name and blame, and where it opens.
- **The variety of questions.** That covers rates, asks and endings, what a slip or a trap leaves free, the order
  in which boundaries are taken up, and how often slots come in 5,000 right answers.
- **That a steady mistake keeps its boundary from being solid.** Seven such people play ten rounds each, in
  learners.tests. Other habits, such as a wrong carry at just one rate, can reach "Solid" before a question shows
  them up.
- **All that's drawn or saved,** and that the buttons call the proved code. That includes the explanations, the
  counts for the other end frame, the results, the light table, reloads, two tabs, and damaged or older saves.
  test/nothing_cut_off.py looks for cut-off words in Chromium, at the three font sizes and every 40 px of width.

## Reading the code

In site/src, rules/ has plain functions with their claims, words/ turns their results into sentences, views/ draws
them, and session.stet saves the drill. Read rules/ in this order.

1. timecode.stet turns a label into a *count*, which is how many frames come before it. A label's *place* is what
   its count would be if nothing were skipped.
2. question.stet says what a question is and marks it. boundary.stet finds its boundaries, each at a *seam*
   between two frames.
3. slip.stet names the slips. slip_list.stet lists those that a question allows, slip_answer.stet gives each one's
   answer, and slip_count.stet counts along the film. habit.stet and forgotten_carry.stet describe two families of
   them.
4. diagnosis.stet chooses the slip that fits an answer, and strip.stet says what the filmstrip shows.
5. drill.stet plays a round, coach.stet chooses what to practice, and compose.stet and programme.stet make up the
   questions.

course.stet, straying.stet, usual_slips.stet and habit_answer.stet hold only proofs, so you can leave them until
last. To write a test, start from rules/helpers.tests, or from page_helpers.tests if it needs the page.

The page uses Stet's look, icons, tabs, dialogs and data table. The longhand's columns are a plain table, since a
data table's rows can be sorted and become cards on a phone, and these have to stay in line. Two other parts might
have fitted. extra/zoomable pans one finished picture, whereas the filmstrip moves by whole frames through
millions, and draws only those in view. widgets/shortcuts wasn't needed, since Enter alone runs the drill.
