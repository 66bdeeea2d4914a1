# Timecode Sums

A drill in adding and subtracting video timecodes. It asks for lengths, starts, ends, offsets and the
next frame's label at seven rates, two of them drop-frame. Get one wrong, and a filmstrip opens at the
boundary where your count strayed, with your count under the right one. The next questions work on that
kind of boundary. Once every kind is solid, the sums are as long as a programme, and it shows how to do
them by hand. Some have the round lengths that schedules use.

It's a web page with no server, written in Stet. Stet's pages are experimental, and this one has only
been tried in Chromium.

    stet run --watch       # serves the page, and needs Node 22.15 or later
    stet test              # runs the tests, some of which need Chromium
    stet test --scripts    # also looks for words that are cut off, and needs Python 3.10 or later
    stet prove             # proves the claims
    stet release           # writes the site to site/dist

## Using it

- Type an answer and press Enter. `01:02:03:04`, `1.2.3.4` and `01020304` are the same label, and a
  semicolon is never required. What can't be read isn't marked.
- Drag the filmstrip, or use its slider and buttons. "Show me" opens it without an answer, and counts
  as a slip.
- A round has twelve questions. Its results can replay any of them. They name the boundary that each slip was
  blamed on. If there's none, a wrong answer is "Miscounted", and "Show me" is "Not answered".
- The light table is a whole day of film at any rate. It converts labels and counts, and shows how far
  the labels are from the clock.
- From 320 to 1,920 px wide, with the browser's font at 16, 20 or 24 px, nothing that a question states and
  nothing in a round's results is cut off. Where the results have no room for a table, each row is a card.
  The filmstrip's frames have one size, and so do the labels and counts under them.
- Progress is kept in the browser and shared by its tabs, until you choose "Start over". A browser that's
  killed can lose the last minute of it, and a save that can't be read gives a new drill.

## What the brief left open

- There are five kinds of boundary: skipped labels, frame carries, the end frame, minutes and hours,
  and drop-frame's tenth minutes.
- A slip makes its boundary a trouble spot until three questions on it in a row are right, each longer
  than the last. The latest trouble is practiced first, and every third question is an easier one.
- A trouble spot keeps the rate and the ending of the latest question that was blamed on it, whatever
  that was asked for, and "Show me" counts. The first and the third of its three have that rate and
  ending. It keeps them until it clears, or until you start over.
- Any three that make a boundary solid meet its traps, with a slip or without: both drop-frame rates for
  skipped labels, both endings for the end frame, and for minutes and hours, a question at 29.97 non-drop
  that counting in drop-frame gets wrong. A trap is left to chance until the last question that's free to
  meet it, which is the second after a slip, and otherwise the third.
- A non-drop question only counts as that trap if it's under a minute long, and shows no label that
  drop-frame skips. Reading a longer length as drop-frame can cancel the mistake.
- A drill that was saved before slips and traps were kept still has what's solid, and its rows keep
  their counts. A row that had begun can finish without its traps, and a trouble spot keeps nothing until
  its next slip.
- Any wrong answer to a question on a boundary starts its three again, even if it's blamed on another
  boundary or on none, which leaves what it keeps alone. So one that was solid goes back to "On the way".
  A wrong answer to any other question only starts the three of the boundary that it's blamed on.
- The page can't see how an answer was reached. It tries the usual slips, and names the first that
  gives exactly that answer. Two can give the same one, and then the other end frame is preferred, then
  minutes and hours, then frames, and last a move that counts its first frame or goes the wrong way. So a
  move that's one step short across a carry is blamed on the carry.
- Skipping labels at minute after minute of a non-drop sum is one slip, and opens at the first minute
  that was skipped. Apart from a programme sum's five, any other slip that could have been made at several
  places opens at the one nearest the answer, which is where a sum in columns carries.
- If no single slip fits, the page says so and doesn't claim to know where you strayed. It blames the
  boundary that an impossible label points to, or else the one that the question was testing. An easier
  question tests none, so such an answer there brings no practice.
- The page doesn't look for two slips at once, since one answer can't tell them from a single slip or
  from chance. At 29.97 drop-frame, ignoring a skip and leaving out an included end frame can look just
  like one slip in the frames column. Then it names that, and practices frame carries.
- These go unnamed too, unless another slip happens to give the same answer: skipping at just some of
  several minutes or at 24, 25 or 50 fps, reading a non-drop length as drop-frame (but see slip 5 below),
  a carry where none is due, and a second that's taken to be so short that the frames carry twice.
- No question crosses midnight. Outside a programme sum, a drop-frame length is always under a minute.

## Programme sums

- A programme sum spans at least 6 minutes and under 3 hours. It asks for a length, a start, an end or a
  move, in timecode. A drop-frame length or move is written as the label that its count of frames has,
  from 00:00:00;00, and the question says so.
- While all five boundaries are solid, every new question is one, and tests a boundary without naming it.
  A line by the tiles counts those that were right, until you start over.
- Once one is blamed on a boundary, "Show me" included, the third of that trouble spot's three is a
  programme sum too, through later slips, until it clears.
- After the other end frame, and before the slips above, the page tries these in order. It leaves out a
  slip under which a given figure wouldn't exist.

  | Slip | Blamed on |
  |-|-|
  | 1. Never skipping | Skipped labels |
  | 2. Skipping at tenth minutes too | Tenth minutes |
  | 3. Skipping two labels at 59.94, or four at 29.97 drop-frame | Skipped labels |
  | 4. Counting the film rightly, but the length as non-drop | Skipped labels |
  | 5. Counting 29.97 non-drop as drop-frame | Minutes and hours |

- In all but the fourth, the person treats the length that way too, and the filmstrip opens at the first
  minute where the slip matters, counting from the given frame, or from the start for a length. The fourth
  opens at the first skip, and shows no count of theirs.
- Slip 1 gets every programme sum on skipped labels wrong, and is blamed on that boundary. So does slip 2
  on tenth minutes, and slip 5 on minutes and hours at 29.97 non-drop.
- After any programme sum, and in its replay, the page shows how to do it by hand: the sum in columns,
  the labels that the film and the length skip, and the correction.

These were left open.

- The third on a trouble spot is headed "Programme sum", and names its boundary as all practice does. It
  counts in the line by the tiles, and "Show me" counts there as one that wasn't right.
- A wrong answer that's blamed elsewhere puts the boundary that was tested back "On the way", as any
  question does. Three shorter questions make that one solid again.
- Someone who misreads the length counts too many frames or too few. So their count on the filmstrip
  ends on what they typed at another frame than the answer, and "To your answer" goes there. When they
  measure a length, both counts are given in frames too.
- A slip in a column is taken to leave the correction for skipped labels alone, unless it keeps the
  person out of the last minute. A forgotten carry is named either way. A wrong number of frames to a
  second is left out if the length shows more.
- A programme sum on frame carries has a carry in its frames, and one on minutes and hours has one in its
  seconds or its minutes. At drop-frame, that may come only in the correction, and not in the columns.
  Acts, episodes and films come up as often as each other.
- The working counts minutes as far as the answer. If the correction ends in another minute than the
  columns do, it says so.
- Those five slips only open at a boundary that the film crosses. So slip 2 isn't named if its only tenth
  minute is the one whose first labels hold the answer. The page never asks such a sum.

## Forgotten carries

- If you follow a programme sum's working, correction included, but forget one of its columns' carries or
  borrows, the page names that, unless a slip that's tried earlier gives the same answer. In a shorter sum
  of two timecodes, it also names one that only the end frame's 1 makes.
- One in the frames is blamed on frame carries, and any other on minutes and hours. It opens at the new
  second, minute or hour on the film that's nearest the answer, or the end for a length, and your count from
  there ends on what you typed.
- The film doesn't make a carry that only the end frame's 1 makes, or reach a minute that the correction goes
  back across. Those open where the columns carry, which is the clip's edge or a few frames from it, and show
  no count of yours. An answer whose frames are too high opens there too, if the end frame's 1 carries them.
- A shorter drop-frame sum has no working. Someone who forgets to carry into its new minute is taken to skip
  nothing there, so an answer that's exactly a minute short goes unnamed.

## Slot sums

- A slot is 11, 22, 24, 30, 44, 45, 52, 60, 90 or 120 minutes, with 00 for its seconds and its frames.
  A question that gives one as its length says so under the length, as in "A 22-minute slot", and so does
  its replay. A move doesn't, and nor does a question that asks for the length.
- For someone who gets everything right, about one in five of the programme sums that ask for a start or
  an end is a slot sum. In all else it's an ordinary programme sum.

These follow from the rules above, which slot sums keep.

- At drop-frame, the only slots are 30, 60, 90 and 120 minutes. The others would be skipped labels, such as
  00:22:00;00, which no question shows. A length of 00:22:00;02 isn't a slot.
- Slot sums are only drawn to test the end frame, at any rate, and minutes and hours, at 23.976, 24, 25 and
  50 fps. A slot has no frames of its own to carry, and slips 1, 2 and 5 either cancel in it or can't be made.
  The third on a trouble spot can be one too. That keeps its slip's rate, so there a slot sum may test
  minutes and hours at drop-frame.
- A sum is an act, an episode or a film before it's given a slot. So the 11-minute slot, which is the only
  act, comes up more often than the others.

## The rules, and how they're checked

The rules in these four tables are proved for every input. The claims are in site/src/rules.

| Labels, questions and marking | Where |
|-|-|
| Each rate has just the labels that the standard gives it. Every label converts to a count and back unchanged, and so does every count of the day. A later label always has a higher count. | timecode.stet |
| Drop-frame labels stay within 0.15 s of the clock all day. | pace.stet |
| An answer is marked right exactly when it equals, in whole frames, what follows from the question's figures and its end frame. A skipped or uncarried label is never right. | question.stet |
| No figure that a question gives is a skipped label, lengths included. | question.stet |
| A question takes one reply, which can't be changed. | drill.stet |
| A question is a programme sum exactly when its length is timecode, and reads at least 6 minutes and under 3 hours. | question.stet |
| A question names a slot exactly when the length that it shows is one of the ten, and it names that one. Its clip is that long to the frame, in timecode and not by the clock. | slot.stet |
| The working by hand starts from the question's figures, and each column adds up. It counts the labels that the film and the length skip rightly, and their difference corrects the columns to the right answer. | longhand.stet |
| Making a question, finding the slip, opening the filmstrip, working out its counts and doing a sum by hand never panic, which is Stet's word for a crash. | compose.stet, programme.stet, diagnosis.stet, strip.stet, straying.stet, longhand.stet |

| Finding the slip | Where |
|-|-|
| The page makes a list of slips for each question, and names the first that gives exactly what was typed. If none does, it blames the boundary that an impossible label points to, or else the one that was being tested. | diagnosis.stet |
| Taking the end frame the other way is always named, in a length, a start or an end. | usual_slips.stet |
| Never skipping is always named in a programme sum, unless the other end frame gives the same answer. In a shorter question, it's always named if the answer is a position. For a length, that's only tested. | usual_slips.stet, diagnosis.stet |
| If you follow a programme sum's working but forget one of its carries or borrows, a slip that gives exactly your answer is always named. That it's the forgotten carry, unless an earlier slip fits, is only tested. | usual_slips.stet |
| An answer whose frames are too high is always blamed on frame carries, if the question crosses a second. | usual_slips.stet |
| Slip 1 gets a programme sum that's made for skipped labels wrong, and is blamed on that boundary. So does slip 2 for tenth minutes, and slip 5 for minutes and hours at 29.97 non-drop. This is checked on every call, since sums are drawn until one passes. That one soon does is only tested. | programme.stet |

Beyond those cases, it isn't proved that a question's list has the slip that you made.

| The filmstrip | Where |
|-|-|
| It opens at a boundary of the kind that's blamed. The film crosses that, or else it's a carry within a second of the answer, or of the end for a length. If no slip is named, that needn't be the place where you strayed. If the slip is counting the frame that a move starts from, it opens at the first step. | diagnosis.stet, slip.stet, strip.stet |
| If the slip that's named miscounts labels on the film, your count is right until it reaches that boundary, or any labels that you left out just before it. It's wrong at the next frame, unless the count stops first, as at an excluded end. | straying.stet |
| After such a slip, your count ends on what you typed, if that's a position. For a length, this is only proved of slips 1, 2, 3 and 5, and of a forgotten carry. | straying.stet |
| Slip 4 opens at the first skip, and shows no count of yours. Nor does a carry that the film doesn't make. | slip.stet, straying.stet |

| Practice | Where |
|-|-|
| The boundary that an answer is blamed on becomes the latest trouble spot. That clears exactly when a right answer on it completes its three in a row. | drill.stet |
| A boundary's "in a row" is never more than the questions on it that have been right since the last wrong one. | course.stet |
| Of any three questions in a row while there's trouble, two cross the latest trouble's boundary, and one is short and crosses none. | drill.stet, course.stet |
| The three that clear a trouble spot were all right, and each was longer than the last, both in frames and in playing time. | drill.stet, compose.stet, course.stet |
| The first and the third of them had the rate and the ending of the latest question that was blamed on it. | drill.stet, compose.stet, course.stet |
| A boundary only becomes solid after three right answers in a row that meet its traps. Someone who takes the 29.97 non-drop trap for drop-frame always gets it wrong. | trap.stet, question.stet, course.stet |
| While all five are solid, the next question is a programme sum. Otherwise one only comes as the third on a trouble spot that a programme sum was blamed on, and that only clears on a right answer to one. | drill.stet, course.stet |
| Each reply to a programme sum is counted once, and as right only if it was. | drill.stet, course.stet |

The rules about the three in a row leave out a slip that was made, or a row that had begun, in a save from
before slips and traps were kept.

The proofs stop short of the screen. Reading what you type, the words that are shown, and that the buttons
call the proved code are only tested. Apart from the rule about panics, the proofs say nothing of a call that
panics.

A saved drill is checked when it's loaded, so that its questions stay inside the day, its streaks are
in range, and each boundary can be asked in the way that it has kept. That its history could really have
happened isn't checked.

These are only tested.

- **Writing and reading timecode, and the words of a question.** A model that shares no code with the
  page reads generated questions, steps from label to label, and has to be marked right. Every label of
  the day is also written and read back, at every rate.
- **That each question says whether its end frame is included.** A question can't be made without an
  ending, and that model won't answer one on the page that doesn't show it.
- **That the list has the other usual slips, and gives each the answer that a person would.** Two models
  make those slips in generated questions, one by counting and one in columns, and other wrong answers
  were worked out by hand. Every slip in columns on the list has to give the answer that the model does.
  A third makes the five slips of a programme sum from its words, which checks their order and their minutes.
  A fourth forgets each carry of the working, which checks its name, its blame and that it opens at the nearest place.
- **The variety of questions:** that each boundary comes up at all of its rates, with each ask and ending,
  that what a slip or a trap leaves free still varies, and the order in which boundaries are checked and
  earlier troubles are taken up.
- **How often slot sums come, and their variety,** over 5,000 right answers, and that a question and its
  replay name the slot legibly on a phone.
- **That someone who keeps making a mistake never sees "Solid" on its boundary.** Four such people play
  ten rounds, counting by hand. One skips two labels at 59.94, one always includes the end frame, one always
  excludes it, and one counts 29.97 non-drop as drop-frame. Other habits, such as a wrong carry at just one
  rate, can reach "Solid" before a question shows them up. Three more only make slip 1, 2 or 5 in programme
  sums, and never see "Solid" on its boundary again once it has been blamed.
- **That nothing is cut off.** test/nothing_cut_off.py measures the words of each kind of question, of its
  replay and of a round's results in Chromium, at the three font sizes and at every 40 px of width.
- **All that's drawn or saved:** the filmstrip on the screen, its counts for an end frame that's taken the
  other way, the explanations, the working by hand, the results, the light table, reloads, two tabs, and damaged or older saves.

## The code

In site/src, rules/ has plain functions with their claims, words/ turns their results into sentences,
views/ draws them, and session.stet saves the drill. Start with rules/timecode.stet, rules/question.stet
and rules/slip.stet. The page doesn't use course.stet, straying.stet or usual_slips.stet, which hold
only proofs.

The page uses Stet's look, icons, tabs, dialogs and data table. The sum in columns is a plain table, since
a data table's rows can be sorted and become cards on a phone, and these have to stay in line. Two other
parts might have fitted. extra/zoomable pans one finished picture, whereas the filmstrip moves by whole
frames through millions, and draws only those in view. widgets/shortcuts wasn't needed, since Enter alone
runs the drill.
