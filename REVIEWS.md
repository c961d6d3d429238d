# Reviews

## 2027-01-09, after Flip (f23ba46)

Four small bugs, and none in the water rules or in flipping. "The known answer" is as in TICKET.md.

### Bugs, worst first

1. **A drag that changes nothing loses a bare patch's side view, or swaps it for another leak's.**
   Antler Holes as found, in a shower. Choose leak 2, the hole in Cream canvas.
   - Drag Cream canvas off the tent, bring it back to the same point, and let go. Undo is still
     disabled, but the view now shows leak 1, the great bare patch.
   - Or drag it slowly 20° to the right, and press Escape. Both leaks are listed as before, but the
     view has closed.

   It should show leak 2 both times. README.md says that it closes when the leak is gone, and that
   a leak that's only gone while a cover is held comes back with its view.
2. **Undo forgets, without warning, after 1,000 steps, and each repeat of a held key is a step.**
   At Calving Ground, click Fawn hide on the sledge, and hold Right for 1,010 repeats, which is
   about 35 seconds. Then undo until Undo is disabled. That should give the tent as found, since
   README.md says that Undo lasts until you leave the camp or reload. Fawn hide is still on it.
3. **A double click on the sledge lays a cover and leaves nothing chosen.** At River Crossing, 1280
   pixels wide, double-click Fawn hide. It should be laid and chosen, as after one click. It's laid,
   but the line reads "Pick a cover to work on", so it can't be turned or flipped until it's picked.
4. **README.md says that three camps can be won with a cover to spare, and all six can.** The page
   won Calving Ground with tent A, below. With Cream canvas added it said "You used 5 of 5 covers",
   without the "It can be done with at least one to spare" that River Crossing gets. A search of
   the rules also found dry tents with a cover to spare for A Hurried Pitch and Antler Holes.

Tent A, innermost first, as bearing, depth and turn: Olive canvas 1790, 284, 357; Ochre canvas 960,
286, 355; Red blanket 552, 233, 112; Fawn hide 1412, 68, 30.

### For the owner to decide

- **Should Grandmother try one flip before she turns to her own answer?** Flip Red blanket on tent
  A, and one more press of F would mend it. She takes five hints, which move three covers and add a
  fourth. Of 1,800 home-made dry tents that were spoiled by one flip, a third took more than three
  hints, and the worst took 13. README.md allows this.
- **Should a hairline gap be reported as a wrong lap?** In the known answer of First Snow, press
  Right 19 times on Gray hide. Leak 5 says that water slips under the upper edge of Gray hide, and
  gets in where White hide ends. The two overlap nowhere, and there's a bare gap of about 1.5 pixels
  between them. Tuck under clears that leak, though the gap stays. It's rare: a leak between covers
  that don't overlap was the only leak in 1 of 99,000 wet tents.
- The slit between two runs is already settled as a limit. A search found a dry tent at A Hurried
  Pitch whose slit is about 85 pixels long, where the longest known was 35.

### Tried, with nothing found

- Following Grandmother by the keyboard alone, in 9,600 games, most with flipped covers, and from
  15,000 shuffles of home-made dry tents. None went in circles or took too many restacks.
- 60 random tents in Chromium, with covers flipped and at the peak, the hem and the join. Coverage,
  the number of leaks, "Do it for me" and Undo agreed with the rules. In the rules, the pointer and
  the rain agreed at 12,000 spots.
- Keys behind the help and after a drag in the list, spoiling a won tent in the rain, full storage
  that's then freed, a flip in a second tab, touch, 400 random steps, and widths from 320 to 1280.

Hints weren't timed again.
