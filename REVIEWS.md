# Reviews

Two of these bugs are still open, both from the first review: Undo's limit (2), which README.md now
gives, and the double click on the sledge (3). The rest are mended, and the owner has settled the
questions, as README.md says.

## 2027-01-09, after Flip (f23ba46)

Four small bugs, and none in the water rules or in flipping. "The known answer" is as in TICKET.md.

### Bugs, worst first

1. **A drag that changes nothing loses a bare patch's side view, or swaps it for another leak's.**
   Antler Holes as found, in a shower. Choose leak 2, the hole in Cream canvas.
   - Drag Cream canvas off the tent, bring it back to the same point, and let go. Undo is still
     disabled, but the view now shows leak 1, the great bare patch.
   - Or drag it slowly 20° to the right, and press Escape. Both leaks are listed as before, but the
     view has closed.

   It should show leak 2 both times. README.md says that it closes when the leak is gone, and that
   a leak that's only gone while a cover is held comes back with its view.
2. **Undo forgets, without warning, after 1,000 steps, and each repeat of a held key is a step.**
   At Calving Ground, click Fawn hide on the sledge, and hold Right for 1,010 repeats, which is
   about 35 seconds. Then undo until Undo is disabled. That should give the tent as found, since
   README.md says that Undo lasts until you leave the camp or reload. Fawn hide is still on it.
3. **A double click on the sledge lays a cover and leaves nothing chosen.** At River Crossing, 1280
   pixels wide, double-click Fawn hide. It should be laid and chosen, as after one click. It's laid,
   but the line reads "Pick a cover to work on", so it can't be turned or flipped until it's picked.
4. **README.md says that three camps can be won with a cover to spare, and all six can.** The page
   won Calving Ground with tent A, below. With Cream canvas added it said "You used 5 of 5 covers",
   without the "It can be done with at least one to spare" that River Crossing gets. A search of
   the rules also found dry tents with a cover to spare for A Hurried Pitch and Antler Holes.

Tent A, innermost first, as bearing, depth and turn: Olive canvas 1790, 284, 357; Ochre canvas 960,
286, 355; Red blanket 552, 233, 112; Fawn hide 1412, 68, 30.

### For the owner to decide

- **Should Grandmother try one flip before she turns to her own answer?** Flip Red blanket on tent
  A, and one more press of F would mend it. She takes five hints, which move three covers and add a
  fourth. Of 1,800 home-made dry tents that were spoiled by one flip, a third took more than three
  hints, and the worst took 13. README.md allows this.
- **Should a hairline gap be reported as a wrong lap?** In the known answer of First Snow, press
  Right 19 times on Gray hide. Leak 5 says that water slips under the upper edge of Gray hide, and
  gets in where White hide ends. The two overlap nowhere, and there's a bare gap of about 1.5 pixels
  between them. Tuck under clears that leak, though the gap stays. It's rare: a leak between covers
  that don't overlap was the only leak in 1 of 99,000 wet tents.
- The slit between two runs is already settled as a limit. A search found a dry tent at A Hurried
  Pitch whose slit is about 85 pixels long, where the longest known was 35.

### Tried, with nothing found

- Following Grandmother by the keyboard alone, in 9,600 games, most with flipped covers, and from
  15,000 shuffles of home-made dry tents. None went in circles or took too many restacks.
- 60 random tents in Chromium, with covers flipped and at the peak, the hem and the join. Coverage,
  the number of leaks, "Do it for me" and Undo agreed with the rules. In the rules, the pointer and
  the rain agreed at 12,000 spots.
- Keys behind the help and after a drag in the list, spoiling a won tent in the rain, full storage
  that's then freed, a flip in a second tab, touch, 400 random steps, and widths from 320 to 1280.

Hints weren't timed again.

## 2027-01-09, a second look (9292f9a)

This looked at real touch input, short screens and what the browser can do to a page. It found three
new bugs, and none in the rules. The four above are still open. Touch was emulated in Chromium, and
no real phone was tried.

### Bugs, worst first

1. **On a phone, a tap on a leak's number can flip, restack or take off a cover.** A Hurried Pitch
   as found, by touch. Start a shower, scroll to the top of the page, and tap a number on the board,
   with a finger that doesn't move. It should open that leak's side view and leave the tent alone,
   as README.md says and as a mouse does. The page scrolls, and the same tap also presses the button
   that is then under the finger. The change is saved, and Undo takes it back if it's noticed.

   | Window | Number | What happened |
   |-|-|-|
   | 320 by 568 | 7 | Brown hide is taken off, the tent is 95% covered, and no side view is left. |
   | 360 by 640 | 5 | Red blanket is flipped. |
   | 360 by 640 | 3 | Olive canvas is tucked under two layers. |
   | 390 by 664 | 5 | Red blanket is lifted to the outside, and the view says "Leak 3". |

   Five of 20 taps changed the tent, in four upright windows up to 667 pixels tall. None of five
   did at 412 by 730. To see it, use DevTools' touch emulation or `Input.dispatchTouchEvent`.
   `Input.synthesizeTapGesture` sent no click here, even on a plain button, so it hides the bug.
2. **After the browser's graphics restart, the covers are invisible.** A browser may do that after a
   driver reset, or to free memory. Open A Hurried Pitch in Chromium with accelerated canvases
   (`--use-angle=swiftshader --ignore-gpu-blocklist --enable-gpu-rasterization`), and send
   `Browser.crashGpuProcess`. Chromium restores every canvas, so the tent should be drawn again.
   The board, the standing tent and the thumbnails stay blank. Choose Red blanket, turn it and start
   a shower, and both pictures show bare poles beside "100% covered". A reload mends it.
3. **A tap that slips five pixels is taken for a drag.** By touch, at 390 by 844, move the finger
   five pixels between down and up. The browser still calls that a click, and the Hint button takes
   one that slips eight, so each of these should do what a still tap does.
   - At Calving Ground, tap Fawn hide on the sledge. Nothing is laid.
   - At A Hurried Pitch, in a shower, tap number 4. No side view opens, and Olive canvas moves about
     2° round the tent, which is more than a press of Right. A tap to choose a cover moves it too.

### For the owner to decide

- **Should a cover that's dragged off the top go back on the sledge?** At Calving Ground, 1280 by
  800, drag Red blanket up onto the camp's name, clear of the board. It stays on the tent, on the
  other side. That follows from the join, but the page says "To put a cover back, drag it off".
- **Should the handles hide a leak's number?** On a phone, choose leak 2 of A Hurried Pitch in the
  list. That chooses Brown hide, whose knob then covers the 2.
- **Should the letter keys go by their place on the keyboard?** With a Russian layout, the key in
  E's place does nothing, though Ctrl+Z works.
- **Should an upright tablet get the phone's tools?** From 801 to 834 pixels wide, by touch, the line
  under the board is squeezed to one word a row, and at 801 it starts just off the screen.

### Tried, with nothing found

- 300 random tents in the page, against a model of the shapes' places and the water that shares no
  code with it. Coverage, the words of all 2,199 leaks, the blamed covers in their side views, and
  Lift over and Tuck under all agreed.
- Hints, timed on 3,300 tents of ten covers, bred to be slow and free to flip. The slowest that was
  bred took 0.07 s.
- Delete, Undo, W and Escape during a drag in the list, keys after a button disables itself, Caps
  Lock, a row dragged by touch, and double clicks on "Do it for me" and "On to".
- Blocked storage, a save that's cut short, and Undo in a tab that was frozen, or brought back by
  Back, after another tab's move.
