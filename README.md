# Cover the Herders' Tent

A puzzle in a web page. Lap hides, canvas, blankets and birch bark round a cone of poles, so that
rain runs from each onto the next and never gets inside. There are six camps, from calving time to
the polar night. It's written in Stet, whose pages are experimental, and it has only been tried in
Chromium.

    stet run --watch    # serves it at http://127.0.0.1:8080, and needs Node 22.15 or later
    stet test           # the page's tests need Chromium
    stet prove
    stet release        # writes the site to site/dist

## How to play

- **Drag** a cover from the sledge onto the unrolled tent, or click it. Drag it off to put it back.
- **Turn** it by its knob, with Q and E, or with the wheel while you drag. The arrow keys move it.
- **Lap** it with Lift over and Tuck under (W and S), or drag its row in the list of layers.
- **Test shower** (R) sends drips down the slope. Yellow shows where water slips under an edge, and
  red where it gets inside. It rains until you stop it, and the leaks change as you work.

Drag the standing tent to walk round it. Hint leads to one known answer, a move at a time. Each
camp's tent is saved in the browser, and Undo lasts until you leave the camp.

## The rules

1. Water runs straight down from the peak. It stays on the cover that it's on, falls to the next
   one beneath when that ends, and never climbs.
2. The two edges of the unrolled cone are joined.
3. Each cover has one place in the layer order.
4. Every leak that's reported is at a bare spot, or comes from a wrongly lapped edge.

Where the brief was silent, this is what was decided:

- An upper edge on the outside always takes water underneath, and the shower shows it. That's only
  a leak if the water then gets inside. If the covers beneath carry it to the ground, the tent is dry.
- The smoke hole stays open, and rain through it doesn't count.
- A cover is folded back at the smoke hole and the hem, and reaches at most halfway round each way.
- Rain is traced down 360 runs of 120 steps, which are about three pixels apart on a laptop. A gap
  that's narrower than that can go unnoticed.
- A camp is won when a shower finds it dry and no cover is being held. Three camps can be won with
  a cover to spare, and each camp remembers the fewest that you've used.

## What's proved

The proofs about water start from which layers lie on each step of each run. Working that out from
the covers' shapes uses floating point, and is only tested.

- At every step, water is on the outermost cover that it can reach without climbing, and it's only
  inside if it can reach none.
- A run is called dry exactly when its covers can hand water from the smoke hole to the ground,
  each to itself or to one beneath. A shower is called dry exactly when every run is.
- Every spot of a reported leak has the cause that's given. Either no cover is there, or the water
  met the named cover's upper edge on a lower layer, and stayed beneath it until its own cover ended.
- No cover is ever in the layer order twice. Moving one keeps its layer, and restacking or removing
  one leaves the others where they were and in the same order.
- The distance round the tent between two bearings doesn't depend on where the join falls.
- Coverage is 100% exactly when no step is bare.

## What's only tested

- Where a shape falls on the tent, that this is the same across the join, and that the rain, the
  pointer and the pictures agree about it.
- That each wet spot is in just one leak, and that a bare patch across the join is one leak.
- Coverage figures below 100%.
- That every camp can be made dry with room for a slip of the hand, and that the hints get there.
- The page itself: dragging, interrupted drags, keys, undo, saving, the report's words, the colors
  at chosen points of both pictures, and fitting a phone.

The scenery and the movement of the drops have only been looked at.

## The code

It's all in site/src. rules/ has no vars or views: start with drip.stet, and then shower.stet. paint/
draws on canvases, and views/ has the markup. The files at the top hold the state and the input.

The page uses Stet's look, icons, dialog, tooltips, shortcuts, extra/sortable and extra/undo. It
leaves these parts:

- extra/gestures and extra/zoomable pan and zoom a whole picture, and here a drag moves one cover.
- extra/sortable/dragging has a finger rest before it lifts anything, and a cover should move at once.
- widgets/tabs would change camp on the arrow keys, which move the chosen cover.
- widgets/toasts go away by themselves, and a shower's report has to stay while it's being mended.
