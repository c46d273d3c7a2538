# Kiosk Waiting Screen Timeline

This page is for someone who designs a kiosk screen whose content arrives late. It replays the
screen under many response times, to find spinners that flicker and buttons that move just before a
tap. It's written in Stet, and runs in the browser with no server. Stet's pages are experimental,
and this one has been tried only in Chromium.

## An example: clear the check-in

Start the page from this folder, and open the address that it prints.

    stet run --watch

It opens on an airline's check-in. If you've edited that before, choose New and then "Check-in
example". The screen is a column of *blocks*, such as the seat map and the Continue button. Most of
them wait for the response to a *request*, and may show a *placeholder* meanwhile, which is a
spinner or a skeleton. A *run* is one replay of the screen, with a delay for each response.

- **Your run** has the delays that you set by hand. The timeline draws it, with a track for each
  request and each block.
- **The kiosks** are the three pictures of the screen. The middle one plays your run. The others
  play it with every response at its fastest, and with every response at its slowest.
- **The batch** is 200 more runs, whose delays are made up between those fastest and slowest times.
  It has a tile for each run, and is tried again after every edit.

Press Play, and watch the middle kiosk. The late seat map pushes Continue down just as the passenger
taps it, so they buy a £249 upgrade, and the kiosk says "Missed! Tapped Upgrade".

The batch says "100 of 200 runs go wrong", and lists five problems. Click the fix beside each one.

| Problem | Fix | Runs that then go wrong |
|-|-|-|
| Passenger blinks | Hold 300 ms | 78 |
| Seat map moves Continue | Keep space | 52 |
| Seat map blinks | Hold 300 ms | 33 |
| Upgrade moves Continue | Keep space | 14 |
| Upgrade flashes an error when Offers is late | Keep error | 0 |

The batch now says "All 200 runs are steady" and "Cleared for takeoff". Press Play again, and the
middle kiosk says "Tapped Continue".

## Making a screen of your own

1. **Lay out the blocks.** Choose New and then "Blank screen". Add blocks at the foot of the
   timeline, and reorder them by their grips. Click a name to edit that block in the *inspector*,
   where you can give it a placeholder with an appearance delay and a minimum time.
2. **Draw the requests.** Drag along the empty track, and then click the hollow dots on the blocks'
   tracks to choose which of them wait.
3. **Drag a response.** The middle kiosk follows it, and all three replay when you let go.
4. **Clear the batch.** Click a run that goes wrong to replay it, or take the fix beside a problem.

Press `?` for the keyboard shortcuts.

## The rules

### Requests and errors

- A screen has at most 24 blocks and 12 requests, and each time is at most 60 seconds.
- A request can follow another that's above it. If that one fails, it's never sent, and its blocks
  show the error.
- A placeholder's delay counts from when the screen opens, and a timeout from when its request is
  sent. A response that ties with either one wins.
- Each block has its own error screen, so a late advert doesn't take down the whole kiosk. A late
  response replaces the error only if you've allowed that for its request.

### Layout

- The first block starts 16 px down, and each that takes room has a gap of 12 px below it. The kiosk
  grows to fit its blocks.
- A waiting block takes no room, a spinner or an error takes up to 72 px, and a skeleton takes the
  block's full height. A block that keeps its space always takes its full height.
- New content goes above the buttons that end the screen.

### Groups

A block's "Appears with the block above" joins it to whichever block is above it now. Two or more
that are joined in a row are a *group*. The switch is off for new blocks, the examples and older
screens.

- A group's blocks show their content at the same moment, as soon as all of them can. Until then
  each is still waiting, even if it needs no response, and shows its placeholder at the usual delay.
- A placeholder that has appeared holds its whole group for its minimum time. Another may appear
  meanwhile, and hold the group in turn. One whose delay ties with the group's moment doesn't show.
- A block whose wait times out drops out for that run, even if its late response is allowed, and
  plays as it would alone. The others stop waiting for it at that timeout, even if its placeholder
  puts off its error, and stay together.
- The switch does nothing on the top block, but stays on, and joins it again if it's moved down. New
  content takes a joined button away from the block that was above it, and so may split a group.
- The timeline brackets each group, in red beside a block that drops out in your run. A dotted line
  runs from when a block would have had its content alone to when its group does. The timeline's key
  explains those marks.

### Taps

A tapped button is tried at one time, *your tap*, unless its "Passengers vary" is on. Then it has a
*range*, and every whole millisecond from its earliest tap to its latest is a tap too, in the batch
and on each kiosk. All three times count from when the button appears.

- The passenger aims at the middle of a button 500 ms before tapping it, but never before it's
  there. "What counts" changes that time.
- A move *catches* a tap if it comes after the aim and no later than the touch. A tap *misses* if it
  doesn't land on its own button.
- The kiosks play only your tap, which doesn't end the replay. A range lengthens neither the replay
  nor the timeline.
- A range starts as 500 to 4,000 ms, stretched to include your tap. Your tap stops at an end, and an
  end that's moved past it or the other end carries that along.
- New buttons have a range, and the examples and older screens don't. Turning off a button's tap
  removes its range. Turning the tap back on doesn't bring the range back, though Undo does.
- The button's track has its range, and marks the taps that miss in your run, as the timeline's key
  explains. Your tap's handle is colored when it misses, with or without a range.

### Problems

A run *goes wrong* if something blinks or a button moves, and is otherwise *steady*.

- A placeholder or an error *blinks* if it shows for under 300 ms. "What counts" changes that limit.
- A move is a problem if it catches any tap. It's listed once for that button, with the first and
  last tap of a range that it catches. A button that nobody taps can move without being listed, even
  on a cleared screen.
- A move that doesn't catch your tap is a narrow mark on the track, and a click on its line goes to
  the moment of the move.
- If several blocks change at once, the one that takes the button furthest in the direction of its
  move is blamed, or the highest if they tie. Changes that cancel out aren't a move. So where blocks
  pull both ways, keeping one's space can uncover a move the other way, which has its own fix.
- If a run has more than a dozen problems and some come from a range, its list shows the first four
  until you unfold it.

### The batch

- The batch is a random sample, whose delays are mostly quick, so it can miss a narrow problem. A
  spinner that blinks only in the last 200 ms of the 10 s between a request's fastest and slowest
  times is missed by about one batch in seven.
- Your run doesn't change those two times. If a response is dragged beyond its slowest time, the
  slow kiosk is quicker than your run, and the batch tries nothing that late.
- Replaying a run is one edit, which gives your run its delays. On each button that has a range, it
  also sets your tap to the earliest that misses, or else the earliest that a move catches.
- The batch gives the share of each button's taps that miss, and splits it by what they hit,
  commonest first. Ties go from the top down, with nothing last. A run in which a button never
  appears has none of its taps.
- A run with a miss has a round tile. Each listed run gives its share of misses over all its
  buttons' taps, and a click on "Misses" puts the worst first, with ties by run number. A run that
  has no taps says so, and comes last.
- Runs and hits are ordered by their exact shares, which are shown to one decimal place, halves up.
  One that only rounds to zero is "under 0.1%".
- A run *ends in an error* if a block still shows its error once the screen has settled. The batch
  counts those runs, in all and for each block, and puts a cross on their tiles.

### The all-clear

- A screen is cleared once the batch and all three kiosks are steady, and at most 25% of the batch's
  runs end in an error. "What counts" changes that share.
- Each kiosk names its blocks that end in an error, but that doesn't withhold the all-clear.
- The all-clear names each button that was tried at only one time, and offers to turn on its range,
  or to widen one whose ends meet. It doesn't name a button that never appears, or that nobody taps.

### Dragging and typing

A response, a timeout, a request's bar, your tap and the ends of a range are all *handles*. They can
be dragged or moved with the arrow keys, and Escape cancels a drag.

- A handle that's beyond the end of the timeline is drawn faintly at that end. It keeps its time if
  it's dropped at or beyond the end, and otherwise takes the time where it's dropped.
- A click or tap on any part of a dot that's in view changes that dot alone. Where dots or handles
  overlap, the one that's drawn on top takes it. From the top down, that's the selected request's
  dot, your tap, a range's ends, and the other dots, last request first. "Waits for" reaches a dot
  that's hidden, and the inspector's fields reach a handle.
- A timeout is so thin that it also takes the 11 px of its request's bar on either side.
- On the empty track, a mouse draws whichever way it goes. A finger or a pen that goes further up or
  down than sideways draws nothing, and stops drawing for good if it's then over 8 px above or below
  where it began. The page scrolls instead, unless the finger had set off sideways.
- An entry that's been typed without Enter is taken before a drag or a click on a dot changes
  anything, with a finger as with a mouse. It's a step of Undo by itself, and the drag is the later
  edit. So a drag counts from where the entry puts its handle, and does nothing if the entry takes
  that handle away.
- Such an entry is also taken if the window changes between the page's two layouts.

### Saving and Undo

- The screen is saved in the browser, and Export and Open keep it in a file.
- The last 1,000 edits can be undone, until the page is reloaded or another tab changes the screen.
- A tab whose save has failed goes on showing its own screen. If another tab has saved one since,
  that is kept among the earlier screens before an edit, Undo or Redo is saved over it. A screen
  that the other tab has changed and then put back counts as unchanged.
- If the browser can't keep the other tab's screen, it stays saved, and this tab warns that its
  changes weren't. They still show, and the next edit tries again.

### Earlier screens

The browser keeps the last ten screens that New or Open replaced, and every tab lists them under
New, newest first.

- An unchanged example or blank screen isn't kept, and one that's already listed moves to the top.
  Opening the screen that's already open replaces nothing, so nothing is kept.
- If the browser can't keep a screen, the page asks before replacing it.
- Choosing an earlier screen takes it off the list, and keeps the screen that it replaces. It stays
  listed if the browser can't save it as the open one. It goes back on the list if its choice is
  undone, which may drop the oldest of ten.
- A browser has no lock on its storage, so if two tabs replace screens within a few milliseconds of
  each other, one may not be kept.

## What's proved, and what's only tested

### Proved

These hold for every screen, set of response times and moment. All but the last are proved of the
functions in site/src/rules that work out the answers. That the page passes those the right screen,
and draws and words their answers rightly, is only tested.

**The replay** keeps the promises in [promises.stet](site/src/rules/promises.stet), for which
[due.stet](site/src/rules/due.stet) works out when things are due from the screen and the delays.

- Content never appears before all the responses it needs. Once they're in, and each is in time or
  allowed, only a placeholder's minimum time or its group keeps it back.
- The blocks of a group that don't time out show their content at the same moment. It's the first at
  which each block of the group has either timed out, or has its responses and wouldn't be cutting
  a placeholder short. Until then they're waiting.
- A block that's in no group, or that times out, waits for no other. What it shows depends only on
  its placeholder, its requests and those that they follow.
- A placeholder appears at its delay if its block is still waiting, and otherwise never. It stays
  until the wait is over, and for its minimum time even if a timeout comes meanwhile.
- A response that arrives after its timeout never replaces the error screen, unless the designer
  has allowed that for its request.
- A block's error appears at the first timeout among its requests and those that they follow. Only
  a placeholder's minimum time can put it off, or hide it until an allowed late response has come.
- If those requests are in time, the block shows no error and gets its content, however late the
  rest of the screen is.
- A request is sent exactly its pause after the screen opens, or after the response that it follows.
  It's never sent if that response never comes, or is late and not allowed.

**What's found in a run** is proved against [sight.stet](site/src/rules/sight.stet), which has its
own copy of the layout. It covers the buttons that are set to be tapped, in the runs where they
appear.

- Every move of a button between an aim and its tap is listed, with its moment and distance. That
  goes for your tap and for each tap of a range, and the list says which of the range's it catches.
- The block that's blamed for a move is the one above the button that takes it furthest that way, or
  the highest if they tie.
- Every placeholder or error that shows for less than the limit is listed. The list has only these
  and the moves, in order of time.
- Your tap, and each tap of a range, lands where the button's middle was at the aim, on whatever
  shows there by then. If your tap misses, a move of that button is listed.
- A button's misses in a run are just the taps that don't land on it, each counted once, with what
  it hits. Shares are rounded halves up. Adding up and ordering the shares that the batch shows is
  only tested.
- Each block has the place and height that are described above, and fits on the kiosk. It never
  moves if all those above it keep their space.
- A block's track has its placeholder, error and content just when the replay does.
- Each run of a batch is judged in that way, on delays between each request's fastest and slowest
  times. That the delays are spread over those times is only tested.
- After a fix, no response times bring that problem back, though a later edit can. Another block may
  still move the button, or another request flash the error, and that's listed as its own problem.
  That a fix changes nothing else is only tested.

**Ranges of taps** keep the rules in [ranges.stet](site/src/rules/ranges.stet).

- In a steady run, on a kiosk or in a batch, every tap in every range lands on its button.
- Adding or widening a range hides no problem, and changes no blame. If a batch is cleared with the
  wider range, it's cleared with the narrower one.
- Without a range, a move is listed just when it comes between your aim and your tap.

**The all-clear** is decided by [clearance.stet](site/src/rules/clearance.stet).

- A run's blocks that end in an error are just those that show one when the screen settles.
- A screen is cleared just when the kiosks are steady, no run of the batch goes wrong, and the share
  that ends in an error is within the limit. Finding whether the kiosks are steady is only tested.
- So in a cleared screen's batch, at most that share leaves a block waiting for a response that can
  never be used. Delays that the batch didn't try may still go wrong.

**Adding, removing and moving** blocks and requests leaves a screen well formed.

- Its ids stay distinct, a block waits only for requests that are there, a request follows only one
  above it, and there are at most 24 blocks and 12 requests.
- After a request is removed, each block still waits for its other requests. That those which
  followed it now follow whatever it did is only tested.
- Moving a block loses none. Where it ends up is only tested.

**The list of earlier screens** drops none too soon. That New, Open and Undo keep the right screen,
and save the list or else say so, is only tested.

- Keeping a screen puts it first, once, and leaves the rest in order. It drops none of the newest
  nine, and none at all while a listed screen is being chosen.
- Taking a screen off the list removes no other.
- The step by which New and Open replace a screen is taken only once the guard in
  [saving.stet](site/src/state/saving.stet) has agreed. When that agrees is only tested.

### Checked as it runs

A change to one block or request is checked on every call, and stopped with an error if it would
leave the screen badly formed, or your tap outside its range. A file or a saved screen that breaks
those rules is refused as it's read. A file is also refused for an unknown field at any depth, or a
null in place of a list or a switch, and the message names the field. A refused file changes
nothing, which is only tested.

### Only tested

The proofs don't rule out a crash or a hang, and they don't cover what the page draws.

- Generated screens, whose ids aren't their positions, are compared with a kiosk that ticks through
  every millisecond and a film of it that has its own layout, on which each tap of a range is tried
  by itself. Only they and some examples check that no problem is listed twice, which of several
  late requests an error is blamed on, when a run ends, and how misses are joined on a track.
- Generated screens also check that an edit or a fix changes its own setting and nothing else, how
  a range's ends carry your tap along, and where replaying a run puts it.
- A random series of edits, New, Open and reloads in two tabs is compared with a model of the list
  of earlier screens. Another, of edits, Undo and Redo while the storage fills and empties, checks
  that neither tab erases the other's screen. Examples cover New and Open with full storage.
- Random clicks and taps on a crowded track are compared with a model of what's on top. Each kind of
  drag is tried on an unfinished entry, with a finger and a mouse, and random swipes start from all
  over the empty track. Touch is only emulated.
- Examples and page tests cover the example above, the fast and slow kiosks, the batch's counts and
  shares, the spread of its delays, when the page shows the all-clear and which buttons that names,
  saving, Undo, files, dragging, the keys, the timeline's ticks, a group's marks and what the page
  draws.
- [test/edit_time.py](test/edit_time.py) checks that an edit of 24 blocks with the widest ranges
  takes at most three times as long as with none. Its usual cases take up to about twice as long.
- The slowest edit that's known is only just within three times. It's a change to the time from aim
  to tap, on a screen that has no problem without its ranges and hundreds of moves in each run with
  them. That takes about 60 ms in place of 20, so `--worst` may call it too slow on a busy machine.

## Working on the code

Run these from this folder. The tests and the timing need Chromium, and the timing needs Python 3.

    stet test                  # runs the tests, which take several minutes
    stet test --scripts        # also times edits of the largest screens
    test/edit_time.py --worst  # builds the site, and times the slowest edits that are known
    stet prove                 # proves the claims
    stet release               # writes the site to site/dist

The code is in site/src, and calls a screen a `Design`.

- rules/ has the plain functions and their claims. sight.stet, due.stet, promises.stet and the
  tests' slow models are second copies on purpose, so keep them apart from the code that they check.
- state/ has the open screen, its history, its saving, the earlier screens, any unfinished entry and
  the clock. A control edits the screen through document.stet, which says when it has to wait for an
  unfinished entry.
- stage/, timeline/, inspector/ and report/ draw the kiosks, the timeline, the inspector and the
  batch. The order of the timeline's layers is in site/style.css.
- The page tests share the helpers in driving.tests, pointing.tests and reading.tests.

The page uses Stet's look, icons, data table, sortable list and dragging, panes, undo, MultiSelect,
menus, dialog, toasts, tooltips, shortcuts and file button. Four parts that might have fitted are
left out. Tabs would hide the batch, which should be seen changing as you edit. The range slider
has two thumbs on one scale, where a track's handles can cross and count from a moving start, and
a range of taps has three that carry each other along.
Zoomable scales a whole picture and pans on a drag, where the timeline fits itself to its runs.
The list keys move along one row or column, where the batch's tiles are a grid.
