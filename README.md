# Cover the Herders' Tent

A puzzle in a web page. Lap hides, canvas, blankets and birch bark round a cone of poles, so that
rain runs from each onto the next and never gets inside. There are six camps, from calving time to
the polar night. It's written in Stet, whose pages are experimental, and it has only been tried in
Chromium.

    stet run --watch    # serves it at http://127.0.0.1:8080, and needs Node 22.15 or later
    stet test           # the page's tests need Chromium, and --scripts runs those in test/ too
    stet prove
    stet release        # writes the site to site/dist

## How to play

- **Drag** a cover from the sledge onto the unrolled tent, or click it. Drag it well past the hem to
  put it back.
- **Turn** it by its knob, with Q and E, or with the wheel while you drag. The arrow keys move it.
- **Flip** it (F) when its legs or a hole are on the wrong side.
- **Lap** it with Lift over and Tuck under (W and S), which pass the nearest cover that it overlaps.
  Drag its row in the list of layers for any other order.
- **Test shower** (R) sends drips down the slope. Yellow shows where water slips under an edge, and
  red where it gets inside. It rains until you stop it, and the leaks change as you work.
- **See into a leak** by choosing it in the list, or by its number on the board. A drag that begins
  on a number still moves the cover beneath.

Drag the standing tent to walk round it. Hint asks Grandmother, who starts from your tent. Each
camp's tent is saved in the browser, and Undo keeps the last 1,000 steps until you leave the camp or
reload. Every tab shows the same journey, and a change in one ends the others' Undo and their
showers. A move that's made in a tab that has fallen behind is dropped, and the newer tent is shown.
If the browser's graphics restart, every picture comes back by itself, and nothing is lost.

## The rules

1. Water runs straight down from the peak. It stays on the cover that it's on, falls to the next
   one beneath when that ends, and never climbs.
2. The two edges of the unrolled cone are joined.
3. Each cover has one place in the layer order.
4. Every leak that's reported is at a bare spot, or comes from a wrongly lapped edge.

Where the brief was silent, this is what was decided:

- An upper edge on the outside always takes water underneath, and the shower shows it. That's only a
  leak if the water then gets inside. If the covers beneath carry it to the ground, the tent is dry.
- The smoke hole stays open, and rain through it doesn't count.
- A cover is folded back at the smoke hole and the hem, and reaches at most halfway round each way.
- Rain is traced down 360 runs of 120 steps, which are about three pixels apart on a laptop. A gap
  that's narrower than that can go unnoticed, so a tent with a long slit between two runs can be
  dry.
- Of several covers over a leak, the list blames the outermost, and the side view names the rest.
- Two covers overlap if they share a step of some run, so what's folded back doesn't count. With no
  such cover in its direction, Lift over or Tuck under is disabled.
- A camp is won when a shower finds it dry and no cover is being held. At three camps Grandmother's
  answer has a cover to spare, and each camp remembers the fewest that you've used. A shower stops
  when you leave the camp, and counts for no other.

### Taps and drags

A tap on the board never changes the tent, and never presses anything else. If a broad fingertip at
the board's very edge also overlaps a button, its tap may do nothing.

On the board, the sledge and the standing tent, a finger that never gets more than ten pixels from
where it landed does just what a still one does. Once it has gone further it's a drag, and can come
back as near as you like. A mouse starts to move a cover after four pixels. With no cover to
move it has a finger's ten, and a drag from a number on bare poles opens nothing.

### The line under the board

At any width from 320 pixels up, it takes two rows at most and is wholly on the screen, and the
buttons stay put as its words change. It goes above them when there's no room beside them.

### Flipping

A flip mirrors the chosen cover about the line that runs down the slope through its move handle, so
a turn of 35° becomes 325°. The handle, the layer order and the other covers stay as they were, and
a second flip gives back exactly the same tent. Flip is disabled when no cover is chosen, and while
one is held. Holding F down flips just once.

Both sides shed water alike, and everything goes by the cover as it now lies. It stays flipped when
it's moved, turned or restacked, and the controls move it the same way on the screen as any other.
The line under the board and the list of layers both mark it. A flip is one step of Undo, and is
saved with the tent. Older saves have nothing flipped, and a cover always comes off the sledge right
side up.

### The side view

It's cut from the smoke hole to the hem through a leak's numbered spot. It shows exactly the covers
on that line, and the same water as the shower. For a wrong lap, it names every cover over the spot,
outermost first.

It stays with the same pair of covers, or with the bare patch that overlaps the last one most. It
closes when that leak is gone, when the shower stops, or when you close it, and Undo doesn't open it
again. A leak that's only gone while a cover is being held comes back with its view.

A drag that leaves the tent as it was leaves the side view as it was, whether the cover is brought
back or the drag is canceled. If you stop the shower or close the view during a drag, it stays
closed.

### Grandmother

If the tent isn't dry, she gives the first of these that applies. The same tent always gets the same
hint, in under half a second, and "Do it for me" is one step of Undo.

1. A move of one cover to another layer that makes it dry.
2. If any order of the covers is dry as they lie, a move toward one. She gets there in fewer
   restacks than there are covers, and never slides, turns, flips, adds or removes one.
3. The fewest presses of one key on one cover, up to five, that make it dry. The keys are the
   arrows, Shift+Q and Shift+E.
4. A place from her own answer, moved round the tent to where it best fits the covers. On an empty
   tent it isn't moved. Her answer has every cover right side up, so if she points at one that's
   flipped, she says to flip it back. That's the only flip that she asks for.

From any tent, following her ends in a dry one and never goes in circles, by hand too. A restack
names the exact layer, which the list can always reach, though Lift over or Tuck under may not.

## Limits

- Grandmother doesn't try a flip as a mend, so she may take several hints where one flip would do.
- A hairline gap may be reported as a wrong lap.
- A cover that's dragged over the top crosses the join. Only a drag well past the hem puts it back.
- The chosen cover's handles may hide a leak's number.
- The letter keys go by their letters, not their places, so a non-Latin layout doesn't have them.
- A double click on the sledge may lay a cover and leave nothing chosen.
- A sideways window that's under about 500 pixels wide scrolls sideways.

## What's proved

A run is one of the 360 lines that rain is traced down, and a spot is one of its 120 steps. The
proofs have three limits:

- They only speak of spots. A gap that falls between two spots is missed, or is reported as a wrong
  lap of the covers on either side, even if those don't overlap.
- They take as given whether a cover lies on a spot, which is worked out from its shape.
- They cover the rules, and not the page. What the page passes to the rules, and how it shows their
  answers, is only tested.

**The water**

- At every step, water is on the outermost cover that it can reach without climbing, and it's only
  inside if it can reach none.
- Each run has exactly the covers that lie on it, each at its own place in the layer order.
- A tent is called dry exactly when, on every run, its covers can hand water from the smoke hole to
  the ground, each to itself or to one beneath.
- More covers can't make a dry tent leak, wherever they go and at whatever layer.
- Working out a shower always ends, and never panics.

**The leaks**

- Every spot of a reported leak has the cause that's given. Either no cover is there, or the water
  met the upper edge of the cover that's blamed, and stayed beneath it until the other cover that's
  named ended. Of several covers over that spot, the outermost is blamed.
- Every wet spot is in just one leak. Each bare patch is one leak, across the join too. All the
  spots that are blamed on one pair of covers are one leak.
- Move every cover round the tent by the same number of runs, and the same leaks are found that much
  further round. The order in which they're listed, and the spot that has the number, may change.
- The pictures are told truly whether each spot is bare, or its water is outside, under a seam or on
  its way in. Water is on its way in from the edge that's blamed to the spot where it gets inside. A
  dry tent has no such water, and no bare spot.
- Coverage is 100% exactly when no spot is bare.

**The covers**

- No cover is ever in the layer order twice. Moving one keeps its layer, and restacking or removing
  one leaves the others where they were and in the same order.
- A cover that's taken and let go without a move stays where it was. Sliding doesn't turn it, and
  turning doesn't slide it. When it's let go, no other cover moves or changes its order.
- A flip keeps a cover's middle where it was and mirrors its turn. It changes no other cover and no
  layer, and a second flip gives back exactly the same tent.
- Sliding, turning or restacking a cover never changes which side is up, and one that the player
  takes from the sledge is right side up.
- A move replaces a camp's saved tent exactly when it was made to that tent, and not to an older
  one. It leaves the other camps alone, and a win changes no tent.
- Only a win changes a camp's best result, which never gets worse. Whatever a save says, it can't
  lay a cover that the camp doesn't have. The next stop is the next camp round the year that hasn't
  been won.
- Lift over and Tuck under find the nearest cover in their direction that overlaps the chosen one,
  whenever there is one.

**The side view**

- Its strips are just the covers that lie on its line, outermost first, each at just the steps where
  it lies. Those that are named as over a spot are all that are there, outermost first.
- Its drip is the shower's water, at every step from the smoke hole to the hem.
- After each change it finds its leak again, whenever there's one with the same two covers the same
  way round, or a bare patch that shares a spot with the last. It never goes to any other.
- No move of a drag, and no letting go of a tent that's as it was, changes which leak it shows on
  the tent as it was before the drag. On any other tent, it goes by where the leak was last seen.

**Grandmother**

Each hint is proved by itself. That following them all ends in a dry tent is only tested.

- She says that no hint is needed exactly when the tent is dry. Otherwise she has one, so long as
  her own answer is still dry once she has moved it round the tent.
- If some order of the covers is dry as they lie, she never slides, turns, flips, adds or removes
  one.
- She asks for a flip exactly when following her hint would change which side of a cover is up.
- She says that one move will do it exactly when the restack that she gives makes the tent dry.
- Her nudge, of up to five presses of one key, makes the tent dry, and no shorter nudge would. She
  only turns to her own answer when no order and no nudge would do. F isn't a nudge, so she may turn
  to it when one flip would do.
- When she points to a place from her answer, the cover isn't exactly there yet, and laying it
  exactly there brings the tent nearer to that answer.

## What's only tested

- Where a shape falls on the tent, and that the rain, the pointer and the pictures agree about it.
  That includes a flipped cover's being the mirror image of what it was.
- That a dragged cover follows the pointer, and doesn't jump when it's taken or after it's turned.
  That a flipped one follows the pointer and the knob in just the same way.
- Coverage figures below 100%.
- That every camp's answer is dry, with room for a slip of the hand, and when it's moved round by
  part of a run. That it has every cover right side up.
- That every camp's answer is dry at all 360 places that she can move it to, and that the place she
  picks is a good fit.
- That she finds a single restack whenever there is one, only blames the order when some order is
  dry, and gets there in fewer restacks than there are covers. Those are compared with trying every
  order.
- That following her ends in a dry tent, by "Do it for me" or by hand, with one press at a time,
  drags that are a few pixels out and covers that are flipped. That she doesn't point at a cover
  that's already on its green line.
- Which part of a bare patch the side view stays with, when the patch is cut in two.
- That the journey comes back from its saved text, and that an older save has nothing flipped.
- The page itself: dragging, interrupted drags, keys, undo, saving, two tabs, when Flip is disabled,
  when a camp is won, the report's and Grandmother's words, the colors at chosen points of both
  pictures, how the side view is drawn and when it closes, keeping the board in sight on a phone,
  and the line under the board.
- Taps, still or slipping, and that one on the board presses nothing else. Touch is emulated, and no
  real phone has been tried.
- That every picture comes back after Chromium's graphics restart, or after any one canvas is wiped.

The scenery and the movement of the drops have only been looked at. A hint's time has been measured
by hand, in Chromium: under 0.1 s with ten covers, and under 0.3 s on tents that were bred to be
slow.

Two things are checked on every call, since the page isn't proved to keep them: that a tent has only
its own camp's covers, and that a shower has all 360 runs.

## The code

It's all in site/src. rules/ has no vars or views: start with drip.stet, then shower.stet, and then
tent.stet, which has the claims about a whole tent. Grandmother is in hint.stet, which tries
order.stet, nudge.stet and fit.stet in turn. paint/ draws on canvases, and views/ has the
markup. The files at the top hold the state and the input. The scripts in test/ drive Chromium
themselves, for what a page test can't do: a broad fingertip, and a restart of the graphics.

The page uses Stet's look, icons, dialog, tooltips, shortcuts, extra/sortable and extra/undo. It
leaves these parts:

- extra/gestures and extra/zoomable pan and zoom a whole picture, and here a drag moves one cover.
- extra/sortable/dragging has a finger rest before it lifts anything, and a cover should move at
  once.
- widgets/tabs would change camp on the arrow keys, which move the chosen cover.
- widgets/toasts go away by themselves, and a shower's report has to stay while it's being mended.
- widgets/dialog's sheets are modal, and the tent has to be worked on while the side view is open.
