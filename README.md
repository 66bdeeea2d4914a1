# Timecode Sums

A drill in adding and subtracting video timecodes. It asks for lengths, starts, ends, offsets and the
next frame's label at seven rates, two of them drop-frame. Get one wrong, and a filmstrip opens at the
boundary where your count strayed, with your count under the right one. The next questions work on that
kind of boundary.

It's a web page with no server, written in Stet. Stet's pages are experimental, and this one has only
been tried in Chromium.

    stet run --watch    # serves the page, and needs Node 22.15 or later
    stet test           # runs the tests, some of which need Chromium
    stet prove          # proves the claims
    stet release        # writes the site to site/dist

## Using it

- Type an answer and press Enter. `01:02:03:04`, `1.2.3.4` and `01020304` are the same label, and a
  semicolon is never required. What can't be read isn't marked.
- Drag the filmstrip, or use its slider and buttons. "Show me" opens it without an answer, and counts
  as a slip.
- A round has twelve questions. Its results can replay any of them.
- The light table is a whole day of film at any rate. It converts labels and counts, and shows how far
  the labels are from the clock.
- Progress is kept in the browser and shared by its tabs, until you choose "Start over".

## What the brief left open

- There are five kinds of boundary: skipped labels, frame carries, the end frame, minutes and hours,
  and drop-frame's tenth minutes.
- A slip makes its boundary a trouble spot until three questions on it in a row are right, each longer
  than the last. The latest trouble is practiced first, and every third question is an easier one.
- The page can't see how an answer was reached. It tries the usual slips, and names the first that
  gives exactly that answer. Two can give the same one, and then taking the end frame the other way
  is preferred.
- If no single slip fits, the page says so and doesn't claim to know where you strayed. It blames the
  boundary that an impossible label points to, or else the one that the question was testing. An easier
  question tests none, so such an answer there brings no practice.
- No question crosses midnight. A drop-frame length is always under a minute, since a longer one can't
  be written as timecode without saying which minutes it covers.

## The rules, and how they're checked

These are proved for every input. The claims are in site/src/rules.

| Rule | Where |
|-|-|
| Every label converts to a count and back unchanged, and so does every count of the day. A later label always has a higher count. | timecode.stet |
| An answer is marked right exactly when it equals, in whole frames, what follows from the question's figures and its end frame. A skipped or uncarried label is never right. | question.stet |
| No figure that a question gives is a skipped label. | question.stet |
| A question takes one reply, which can't be changed. | drill.stet |
| The boundary that an answer is blamed on becomes the latest trouble. While there's trouble, each new question crosses that boundary, or is an easier one that crosses none. | drill.stet, compose.stet |
| Even after a slip every time, three questions in a row are two of practice and one easier. A right answer only clears trouble if it completes that boundary's streak. | coach.stet |
| Drop-frame labels stay within 0.15 s of the clock all day. | pace.stet |

A slip is only named if making it gives the answer that was typed, which is checked on every call. The
proofs say nothing of a call that panics, and those about slips assume that working one out doesn't.

These are only tested.

- **Which labels exist at each rate.** The proofs take that as given. It's compared with well-known
  counts, and with a plain walk through the labels.
- **Writing and reading timecode, and the words of a question.** A model that shares no code with the
  page reads generated questions, steps from label to label, and has to be marked right.
- **That each question says whether its end frame is included.** A question can't be made without an
  ending, and that model won't answer one on the page that doesn't show it.
- **Finding the slip and its boundary,** against wrong answers that were worked out by hand.
- **All that's drawn or saved:** where the filmstrip opens, its labels and counts, the explanations, the
  results, the light table, reloads, two tabs and damaged saves.

## The code

In site/src, rules/ has plain functions with their claims, words/ turns their results into sentences,
views/ draws them, and session.stet saves the drill. Start with rules/timecode.stet, rules/question.stet
and rules/slip.stet.

The page uses Stet's look, icons, tabs, dialogs and data table. Two other parts might have fitted.
extra/zoomable pans one finished picture, whereas the filmstrip moves by whole frames through millions,
and draws only those in view. widgets/shortcuts wasn't needed, since Enter alone runs the drill.
