# Reviews

## 2027-01-08, of dd8430c

### What was tried

All of this was on the built page in Chromium, with a mouse, the keys and emulated touch.

- 400 random screens with groups, ranges, chains, late responses and many ties were compared with a
  separate model that ticks through every millisecond. The three kiosks, the tracks and 473 listed
  runs all agreed with it.
- Eight sessions of 70 random clicks and drags were undone, redone and opened from a file.
- 24 odd files: cut short, doubled, UTF-16, with a repeated field, huge ids, nulls or markup. Also
  bad entries, double clicks, full storage, two tabs, a full list of earlier screens, and the largest
  screens, which open in under half a second.

No wrong replay, finding or share was seen. Both bugs need a touch screen, and an entry that has
been typed without Enter. They happen at both 1,194 × 834 and 834 × 1,194.

### Bugs

**1. Drawing a request with a finger throws away what was just typed.**

- *Input:* In the check-in, tap Seats, tap "Times out after" and type 900. Drag a finger along the
  empty track to draw a request, and then tap Seats again.
- *Right answer:* The timeout is 900 ms. An entry is taken on leaving its field, and the owner ruled
  for turning a tablet that it "should stay in its field, or be taken" (the ticket of 4118eaa).
- *What it did:* The timeout is 2,500 ms, with no warning. Typing Cabin as Seat map's name loses the
  name in the same way, and neither Undo nor Redo brings it back. With a mouse, Cabin is kept.

**2. A response that's dragged with a finger later jumps back to a time that was typed before.**

- *Input:* In the check-in at 1,194 × 834, tap Seats, tap "In your run" and type 900. Drag the
  response of Seats 60 px to the right with a finger, and then tap Flight.
- *Right answer:* The response stays where it was dropped and the field shows that time, since the
  drag is the later edit. That's what happens with a mouse, or after Enter.
- *What it did:* The drop sets 1,780 ms, but the field still says 900. Tapping Flight then changes
  the response to 900 ms, with no warning. Undo brings back 1,780 ms.

### For the owner to decide

1. **Should the all-clear name a button that nobody taps?** Put a notice that takes 100 to 2,000 ms
   above a button whose "The passenger taps it" is off. The button jumps in every run, yet the screen
   is "Cleared for takeoff" and doesn't mention it. A button that's tried at one time is named.
2. **Should "Add block" split a group?** Join Continue to Upgrade, and add a notice. It goes between
   them, so Continue is joined to the notice and no longer waits for Upgrade. That follows the
   ticket, but the designer didn't choose that place, and only the bracket shows the change.
3. **Should a look at an earlier screen cost the oldest one?** With ten listed, choose one and Undo.
   The screen that's open again is still listed, and the oldest is gone for good. Ten others have
   been kept after it, so no rule is broken.

Two limits that the owner has already accepted are as README.md says. A spinner that blinks only in
the last 200 ms of a 10 s range was cleared by 22 of 150 batches. A screen is cleared although your
run ends in an error, if its response is beyond both its slowest time and its timeout.

## 2027-01-08, second review, of 80b7c5d

The code is the same as in the review above, whose bugs and questions are still open.

### What was tried

This looked where that review didn't, again on the built page in Chromium.

- The batch's totals, for 60 random screens and so 12,000 runs, were compared with a separate model
  that tries each tap by itself. That covered every tile, each button's shares and hits, each
  block's errors, the all-clear, and where replaying each run puts your tap. The blocks that the
  middle kiosk draws were measured too. All agreed.
- Sorting, filtering and paging the list of runs, reordering 24 blocks by mouse and keys, "Waits
  for", and "Sent after" through a removal and Undo.
- An unfinished entry followed by 13 kinds of mouse action, Undo or a resize during a drag, Back
  after another tab's edit, a frozen tab, and names with emoji or control characters.
- Dots that are close together, scrolling with a finger, a phone's width, dark mode and the speeds.

No wrong replay, count or share was seen. Both bugs make an edit that wasn't asked for, and Undo
takes it back.

### Bugs

**1. A click on one dot changes the dot beside it, so a block stops waiting for a response.**

- *Input:* In the check-in at 1,440 × 900, click Offers and enter 450 for "In your run". Click
  Upgrade. Its track has Booking's hollow dot and Offers' filled one, side by side and both in full
  view. Click the very middle of the hollow one with a mouse.
- *Right answer:* Upgrade waits for Booking as well as Offers. README.md says "click the hollow dots
  to choose the blocks that wait".
- *What it did:* Upgrade waits for nothing, and the runs that go wrong fall from 100 to 79. The same
  happens with Offers left at 900 ms and its "Slowest" at 30,000 ms. In the untouched check-in with
  Continue's range on, a click on the middle or left of Continue's dot for Offers does nothing.

**2. Scrolling with a finger from the empty track adds a request, and doesn't scroll.**

- *Input:* Open the check-in on an emulated touch screen, at 390 × 800 or 834 × 1,194. Put a finger
  on "Drag along this line to draw a request", and swipe 200 px up, drifting 5 px to the right.
- *Right answer:* The page scrolls and the screen is unchanged, as for the same swipe from a block's
  track. A request is drawn by a drag *along* the track.
- *What it did:* The page stays still, and a fourth request is added and saved: 100 ms long on the
  phone, and 40 ms on the tablet. A drift of 2 px is enough. With none, it still doesn't scroll.

### For the owner to decide

1. **Should dragging a faint handle to the right shorten its time?** Set Booking's timeout to
   30,000 ms, and drag its handle 10 px to the right. It becomes 5,000 ms, the end of the timeline.
   Continue's latest tap goes from 60,000 to 4,620 ms in the same way, so far fewer taps are tried.
   The code means such a handle to be dragged from that end, but README.md says only that it's drawn
   there.
