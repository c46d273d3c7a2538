# Reviews

## 2027-01-08, of dd8430c

### What was tried

All of this was on the built page in Chromium, with a mouse, the keys and emulated touch.

- 400 random screens with groups, ranges, chains, late responses and many ties were compared with a
  separate model that ticks through every millisecond. The three kiosks, the tracks and 473 listed
  runs all agreed with it.
- Eight sessions of 70 random clicks and drags were undone, redone and opened from a file.
- 24 odd files: cut short, doubled, UTF-16, with a repeated field, huge ids, nulls or markup. Also
  bad entries, double clicks, full storage, two tabs, a full list of earlier screens, and the largest
  screens, which open in under half a second.

No wrong replay, finding or share was seen. Both bugs need a touch screen, and an entry that has
been typed without Enter. They happen at both 1,194 × 834 and 834 × 1,194.

### Bugs

**1. Drawing a request with a finger throws away what was just typed.**

- *Input:* In the check-in, tap Seats, tap "Times out after" and type 900. Drag a finger along the
  empty track to draw a request, and then tap Seats again.
- *Right answer:* The timeout is 900 ms. An entry is taken on leaving its field, and the owner ruled
  for turning a tablet that it "should stay in its field, or be taken" (the ticket of 4118eaa).
- *What it did:* The timeout is 2,500 ms, with no warning. Typing Cabin as Seat map's name loses the
  name in the same way, and neither Undo nor Redo brings it back. With a mouse, Cabin is kept.

**2. A response that's dragged with a finger later jumps back to a time that was typed before.**

- *Input:* In the check-in at 1,194 × 834, tap Seats, tap "In your run" and type 900. Drag the
  response of Seats 60 px to the right with a finger, and then tap Flight.
- *Right answer:* The response stays where it was dropped and the field shows that time, since the
  drag is the later edit. That's what happens with a mouse, or after Enter.
- *What it did:* The drop sets 1,780 ms, but the field still says 900. Tapping Flight then changes
  the response to 900 ms, with no warning. Undo brings back 1,780 ms.

### For the owner to decide

1. **Should the all-clear name a button that nobody taps?** Put a notice that takes 100 to 2,000 ms
   above a button whose "The passenger taps it" is off. The button jumps in every run, yet the screen
   is "Cleared for takeoff" and doesn't mention it. A button that's tried at one time is named.
2. **Should "Add block" split a group?** Join Continue to Upgrade, and add a notice. It goes between
   them, so Continue is joined to the notice and no longer waits for Upgrade. That follows the
   ticket, but the designer didn't choose that place, and only the bracket shows the change.
3. **Should a look at an earlier screen cost the oldest one?** With ten listed, choose one and Undo.
   The screen that's open again is still listed, and the oldest is gone for good. Ten others have
   been kept after it, so no rule is broken.

Two limits that the owner has already accepted are as README.md says. A spinner that blinks only in
the last 200 ms of a 10 s range was cleared by 22 of 150 batches. A screen is cleared although your
run ends in an error, if its response is beyond both its slowest time and its timeout.
