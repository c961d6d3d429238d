# Cover the Herders' Tent

This is a puzzle in a web page. A reindeer herders' tent is a cone of poles, and you lap hides,
canvas, blankets and birch bark round it so that rain runs from each cover onto the next and never
gets inside. Covering it is only half the job, because an upper edge that's left outside catches
water. There are six camps to keep dry, from calving time to the polar night.

## Starting it

You need Stet, the language that it's written in, and Node 22.15 or later. Run this, and open
http://127.0.0.1:8080.

    stet run --watch

## What's on the page

- The **board** is the fan in the middle. It's the tent unrolled, with the **smoke hole** at its
  peak and the **hem** along its curve. Its two straight edges are joined, so a cover can lie across
  both.
- The **sledge**, below the board, holds the covers that aren't on the tent yet.
- The **chosen cover** is the one that the keys and buttons work on. It has a handle to move it by
  and a knob to turn it by, and the **line under the board** names it.
- The list of **layers** has the covers that are on the tent, outermost first.
- The **standing tent** shows the same covers on the cone. Drag it to walk round it.
- **Grandmother** gives advice when you press Hint. She knows one **answer** for each camp.
- The numbers at the top are the camps. Your **journey** is the camp that you're at, with every
  camp's tent and best result.

## A first game

The game opens at Calving Ground, whose tent is 77% covered. If you've played there already, press
Start over, which is the eraser. You can drag the covers, but these steps use keys to be exact.

1. Click **Test shower**. When the drips reach the ground, the page lists one leak: "A bare spot
   lets the rain straight in." Leave it raining.
2. Click **Fawn hide** on the sledge. Press Right 20 times and Up 15 times, which takes it to the
   top of the gap. The tent is 88% covered.
3. Click **Ochre canvas** on the sledge. Press Right 20 times and Down 10 times. The tent is 100%
   covered, but now it has two leaks. The first says, "Water slips under the upper edge of Ochre
   canvas, and gets in where Fawn hide ends."
4. Click that leak. Its **side view** opens under the board, and shows the water going beneath the
   canvas and falling off the end of the hide.
5. Click **Tuck under**, which puts the canvas beneath the hide. The page says, "Not a drop inside."
   You've won the camp, and **On to A Hurried Pitch** takes you to the next.

## The controls

- Drag a cover from the sledge onto the board, or click it. Drag it well past the hem to put it
  back.
- Move a cover by dragging it, or with the arrow keys.
- Turn it by its knob, with Q and E, or with the wheel while you drag. Shift+Q and Shift+E turn it a
  little.
- Flip it (F) when its legs or a hole are on the wrong side.
- **Restack** it, which means giving it another layer, with Lift over and Tuck under (W and S). Drag
  its row in the list of layers for any other order.
- Start or stop the shower with R. Yellow shows where water slips under an edge, and red where it
  gets inside. It rains until you stop it, and the leaks change as you work.
- Open a leak's side view from the list, or by its number on the board.

## What's proved, and what's only tested

Each part below gives its rules, and says which are proved and which are only tested. A proved rule
holds for every tent, while a tested one has been tried on examples.

Rain is traced down 360 straight lines, called **runs**, which are about three pixels apart on a
laptop. Each run has 120 steps, and a **spot** is one step of one run. The proofs stop at three
places:

- They only speak of spots, and not of what lies between them.
- They take as given whether a cover lies on a spot, which is worked out from its shape.
- They cover the rules, and not the page. What the page passes to the rules, and how it shows their
  answers, is only tested.

Two things are checked on every call, since the page isn't proved to keep them. A tent has only its
own camp's covers, and a shower has all 360 runs. The scenery and the movement of the drops have
only been looked at.

### Water and leaks

Water runs straight down from the peak. An upper edge on the outside always takes it underneath, and
the shower shows that, but it's only a leak if the water then gets inside. The smoke hole stays
open, and rain through it doesn't count.

These are proved:

- Water lands on the outermost cover and stays on it, falls to the next one beneath when that ends,
  and never climbs. It's only inside if it can reach none.
- Each run has exactly the covers that lie on it, each at its own layer.
- A tent is called dry exactly when, on every run, its covers can hand water from the smoke hole to
  the ground, each to itself or to one beneath.
- More covers can't make a dry tent leak, wherever they go and at whatever layer.
- Every spot of a reported leak has the cause that's given. Either it's bare, or it's a **wrong
  lap**: the water met the upper edge of the cover that's blamed, and stayed beneath it until the
  other cover that's named ended. Of several covers over that spot, the outermost is blamed.
- Every wet spot is in just one leak. Each bare patch is one leak, across the join too, and so are
  all the spots that are blamed on one pair of covers.
- If every cover is moved round by the same number of runs, the same leaks are found that much
  further round. Their order in the list, and the spot that has the number, may change.
- The pictures are told truly whether each spot is bare, or its water is outside, under a seam or on
  its way in. It's on its way in from the edge that's blamed to the spot where it gets inside. A dry
  tent has no such water, and no bare spot.
- Coverage is 100% exactly when no spot is bare.
- Working out a shower always ends, and never panics.

These are only tested:

- A cover is folded back at the smoke hole and the hem, and reaches at most halfway round each way.
- The rain, the pointer and the pictures agree about where a cover lies. The pictures' colors are
  tested at chosen points.
- Coverage below 100% is the share of the tent's area that's covered.

### Moving and flipping covers

Two covers overlap if they share a spot, so what's folded back doesn't count. Both sides of a cover
shed water alike, and everything goes by the cover as it now lies.

These are proved:

- Each cover has one place in the layer order. Moving one keeps its layer, and restacking or
  removing one leaves the others where they were and in the same order.
- A cover that's taken and let go without a move stays where it was. Sliding doesn't turn it, and
  turning doesn't slide it. When it's let go, no other cover moves or changes its order.
- Lift over and Tuck under find the nearest cover in their direction that overlaps the chosen one,
  whenever there is one.
- A flip keeps a cover's handle where it was and mirrors its turn, so 35° becomes 325°. It changes
  no other cover and no layer, and a second flip gives back exactly the same tent.
- Sliding, turning or restacking a cover never changes which side is up, and one that you take from
  the sledge is right side up.

These are only tested:

- Lift over or Tuck under passes the cover that it finds, and is disabled if there's none.
- A dragged cover follows the pointer, and doesn't jump when it's taken or after it's turned.
- A flipped cover is the mirror image of what it was, about the line that runs down the slope
  through its handle. The controls move it the same way on the screen as any other, and both the
  line under the board and the list of layers mark it.
- Flip is disabled when no cover is chosen, and while one is held. Holding F down flips just once,
  and a flip is one step of Undo.

### The side view

The side view is cut from the smoke hole to the hem, through a leak's numbered spot.

These are proved:

- It has exactly the covers on that line, outermost first, each at just the steps where it lies. Its
  drip is the shower's water at every step.
- The covers that it names over a wrong lap's spot are all that are there, outermost first.
- After each change it finds its leak again, whenever there's one with the same two covers the same
  way round, or a bare patch that shares a spot with the last. It never goes to any other.
- A drag that leaves the tent as it was leaves the side view on the same leak, whether the cover is
  brought back or the drag is canceled. On any other tent, it goes by where the leak was last seen.

These are only tested:

- When a bare patch is cut up, it stays with the part that overlaps the last one most.
- It closes when its leak is gone, when the shower stops, or when you close it, and Undo doesn't
  open it again.
- A leak that's only gone while a cover is being held comes back with its view, unless you stop the
  shower or close the view during the drag.

### Grandmother

She starts from your tent, and gives the first of these hints that applies:

1. She gives one restack that makes the tent dry.
2. She gives a restack toward an order that's dry, with the covers just as they lie.
3. She gives a **nudge**, which is up to five presses of one key on one cover. The keys are the
   arrows, Shift+Q and Shift+E.
4. She points to a cover's place in her answer, and marks it with a green line.

These are proved of each hint by itself:

- She says that no hint is needed exactly when the tent is dry. Otherwise she has one, so long as
  her answer is still dry once she has moved it round the tent.
- If some order of the covers is dry as they lie, she never slides, turns, flips, adds or removes
  one.
- She says that one move will do it exactly when her restack makes the tent dry.
- Her nudge makes the tent dry, and no shorter nudge would.
- She only points to a place when no order and no nudge would do. The cover isn't exactly there yet,
  and laying it exactly there brings the tent nearer to her answer.
- She asks for a flip exactly when following her hint would change which side of a cover is up.

These are only tested:

- She finds a single restack whenever there is one, only blames the order when some order is dry,
  and gets there in fewer restacks than there are covers. Those are compared with trying every
  order.
- A restack names the exact layer, which the list can always reach, though Lift over or Tuck under
  may not.
- She moves her answer round the tent to where it best fits your covers. On an empty tent it isn't
  moved.
- Every answer is dry at all 360 places that she can move it to, when it's moved by part of a run,
  and with room for a slip of the hand.
- Every answer has all its covers right side up, so the only flip that she asks for is to flip a
  cover back. At three camps her answer has a cover to spare.
- She doesn't point at a cover that's already on its green line.
- From any tent, following her ends in a dry one and never goes in circles. That's so by hand too,
  with one press at a time, drags that are a few pixels out and covers that are flipped.
- The same tent always gets the same hint, and "Do it for me" is one step of Undo.

A hint comes in under half a second. That has only been measured by hand, in Chromium, where it took
under 0.1 s with ten covers, and under 0.3 s on tents that were bred to be slow.

### Winning and saving

These are proved:

- A camp's best result is the fewest covers that you've won it with. Only a win changes that, and a
  win changes no tent.
- "On to" goes to the next camp round the year that hasn't been won.
- A move replaces a camp's saved tent exactly when it was made to that tent, and not to an older
  one. It leaves the other camps alone.
- Whatever a save says, it can't lay a cover that the camp doesn't have.

These are only tested:

- A camp is won when a shower finds it dry and no cover is being held. A shower stops when you leave
  the camp, and counts for no other.
- The journey is saved in the browser, flips and all. A save from before covers could be flipped has
  nothing flipped.
- Undo lasts until you leave the camp or reload.
- Every tab shows the same journey, and a change in one ends the others' Undo and their showers. A
  tab that has fallen behind drops its move, and shows the newer tent.

### Taps, drags and the screen

These are all only tested:

- A tap on the board never changes the tent, and never presses anything else.
- On the board, the sledge and the standing tent, a finger that never gets more than ten pixels from
  where it landed does just what a still one does. Once it has gone further it's a drag, and can
  come back as near as you like.
- A mouse starts to move a cover after four pixels. On the board with no cover to move, it has a
  finger's ten.
- A drag that begins on a leak's number moves the cover beneath. On bare poles it opens nothing.
- At any width from 320 pixels up, the line under the board takes two rows at most and is wholly on
  the screen, and the buttons stay put as its words change. It goes above them when there's no room
  beside them.
- On a phone the board stays in sight as the page scrolls.
- If the browser's graphics restart, or any one canvas is wiped, every picture comes back by itself
  and nothing is lost.

## Limits

- Stet's pages are experimental, and this one has only been tried in Chromium. Touch was emulated,
  and no real phone has been tried.
- A gap that falls between two spots can go unnoticed, so a tent with a long slit between two runs
  can be dry. It may instead be reported as a wrong lap of the covers on either side, even if those
  don't overlap.
- Undo only keeps the last 1,000 steps.
- Grandmother doesn't try a flip as a mend, so she may take several hints where one flip would do.
- A cover that's dragged over the top crosses the join, and doesn't go back on the sledge.
- The chosen cover's handle and knob may hide a leak's number.
- If a broad fingertip at the board's very edge also overlaps a button, its tap may do nothing.
- A double click on the sledge may lay a cover and leave nothing chosen.
- A sideways window that's under about 500 pixels wide scrolls sideways.
- The letter keys go by their letters, not their places, so a non-Latin layout doesn't have them.

## Working on it

    stet test --scripts    # runs every test, and needs Chromium
    stet prove
    stet release           # writes the site to site/dist

The code is all in site/src, where the files at the top hold the state and the input.

- rules/ has no vars or views. Start with drip.stet, then shower.stet, and then tent.stet, which has
  the claims about a whole tent. Grandmother is in hint.stet, which tries order.stet, nudge.stet and
  fit.stet in turn.
- paint/ draws on canvases. Paint a new picture through keeping.stet, and it will outlast a restart
  of the graphics.
- views/ has the markup.
- The page tests share their helpers in playing.tests, and the rules' tests share their inputs in
  rules/samples.tests. The first game above is a test in app.tests.

The scripts in test/ drive Chromium themselves, for what a page test can't do, such as a broad
fingertip, the right mouse button or a restart of the graphics.

The page uses Stet's look, icons, dialog, tooltips, shortcuts, extra/sortable and extra/undo. It
leaves these parts:

- extra/gestures and extra/zoomable pan and zoom a whole picture, and here a drag moves one cover.
- extra/sortable/dragging has a finger rest before it lifts anything, and a cover should move at
  once.
- widgets/tabs would change camp on the arrow keys, which move the chosen cover.
- widgets/toasts go away by themselves, and a shower's report has to stay while it's being mended.
- widgets/dialog's sheets are modal, and the tent has to be worked on while the side view is open.
