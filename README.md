# Kiosk Waiting Screen Timeline

An editor for spinners, placeholders and content that arrives late. It replays one kiosk screen
under many response times, to find flicker and buttons that move just before a tap. It opens on an
airline's check-in, where a late seat map turns a tap on Continue into a £249 upgrade.

It's a web page with no server, written in Stet. Stet's pages are experimental, and this one has
been tried only in Chromium.

    stet run --watch    # serves it, and prints its address
    stet test           # runs the tests, some of them in Chromium
    stet test --scripts # also times edits of the largest screens
    stet prove          # proves the claims
    stet release        # writes the site to site/dist

## Using it

1. **Lay out the blocks.** Add them at the foot of the timeline, and reorder them by their grips.
   Click a name to give it a placeholder, with an appearance delay and a minimum time.
2. **Draw the requests.** Drag along the empty track, and then click the hollow dots to choose the
   blocks that wait. A request can follow another that's above it. A finger that goes further up or
   down than sideways draws nothing, and scrolls the page.
3. **Drag a response,** or a timeout, a bar, a tap or an end of its range. The middle kiosk follows,
   and replays when you let go, between a fast version and a slow one. The arrow keys move them too,
   and Escape cancels. One that's beyond the end of the timeline is drawn faintly at that end.
   It keeps its time if it's dropped at or beyond the end, and otherwise takes the time there.
4. **Clear the batch.** After every edit, 200 sets of made-up delays are tried, and those that go
   wrong are listed. Click one to replay it, or take the fix beside a problem. The screen is cleared
   once the batch and all three kiosks are steady, and few enough runs end in an error.

With a finger as with a mouse, an entry that's been typed without Enter is taken before a drag
changes anything. It's a step of Undo by itself, and the drag is the later edit. The same goes for a
click on a dot.

A run *goes wrong* if something blinks or a button moves. It *ends in an error* if a block still
shows its error once the screen has settled. The batch counts those runs, in all and for each block,
and puts a cross on their tiles. "What counts" limits their share, which starts at 25%. Each kiosk
names its blocks that end in an error, but that doesn't withhold the all-clear.

### Blocks that appear together

A block's "Appears with the block above" joins it to whichever block is above it now, and does
nothing on the top one. Two or more that are joined in a row are a *group*. The switch is off for
new blocks, the examples and older screens.

- A group's blocks show their content at the same moment, as soon as all of them can. Until then
  each is still waiting, even if it needs no response, and shows its placeholder at the usual delay.
- A placeholder that has appeared holds its whole group for its minimum time. Another may appear
  meanwhile, and hold the group in turn. One whose delay ties with the group's moment doesn't show.
- A block whose wait times out drops out for that run, and plays as it would alone. The others stop
  waiting for it at that timeout, even if its placeholder puts off its error, and stay together.
- The timeline brackets each group, and marks how long the group holds back each block in your run.
  Its key explains those marks, and a range and its misses.

### Passengers who vary

A tapped button is tried at one time, *your tap*, unless its "Passengers vary" is on. Then every
whole millisecond from its earliest tap to its latest is a tap too, in the batch and on each kiosk,
though the kiosks play only yours. All three count from when the button appears. A range starts as
500 to 4,000 ms, stretched to include your tap. Your tap stops at an end, and an end that's moved
past it or the other end carries that along. New buttons have a range, and the examples and older
screens don't. Turning off a button's tap removes its range.

- A move *catches* a tap if it comes after the aim and no later than the touch. Each move that
  catches any is listed once for that button, with the first and last tap that it catches.
- A tap *misses* if it doesn't land on its own button. The batch gives the share of each button's
  taps that miss, and splits it by what they hit, commonest first. Ties go from the top down, with
  nothing last. A run in which a button never appears has none of its taps.
- A run with a miss has a round tile. Each listed run gives its share of misses over all
  its buttons' taps, and a click on "Misses" puts the worst first, with ties by run number.
- Shares are rounded to one decimal place, halves up. One that only rounds to zero is "under 0.1%".
- Replaying a run sets your tap on each button that has a range to the earliest that misses, or
  else the earliest that a move catches.
- The button's track has its range, whose ends are handles, and marks the taps that miss in your
  run. A range doesn't lengthen the timeline or the replay.
- The all-clear names each button that was tried at only one time, and offers it a range.

### Saving

The screen is saved in the browser, and Export and Open keep it in a file. Replaying a run is one
edit, which gives your run its delays. The last 1,000 edits can be undone until the page is reloaded
or another tab changes the screen. Press `?` for the shortcuts.

The browser also keeps the last ten screens that New or Open replaced, and every tab lists them
under New, newest first. Choosing one takes it off the list, and keeps the screen that it replaces.
An unchanged example or blank screen isn't kept, and one that's already listed moves to the top. If
the browser can't keep a screen, the page asks before replacing it.

A tab whose save has failed goes on showing its own screen. If another tab has saved one since, that
is kept among the earlier screens before an edit, Undo or Redo is saved over it. If the browser
can't keep it, it stays saved, and this tab warns that its changes weren't. They still show, and the
next edit tries again.

## The rules

### Proved

These hold for every design, set of response times and moment. They're proved of the functions in
rules/ that work out the answers. That the page passes those the right screen, and draws and words
their answers rightly, is only tested.

Of **the replay.** [promises.stet](site/src/rules/promises.stet) states them, and
[due.stet](site/src/rules/due.stet) works out when things are due from the design and the delays.

- Content never appears before all the responses it needs. Once they're in, and each is in time or
  allowed, only a placeholder's minimum time or its group keeps it back.
- The blocks of a group that don't time out show their content at the same moment. It's the first at
  which each block of the group has either timed out, or has its responses and wouldn't be cutting
  a placeholder short. Until then they're waiting.
- A block that's in no group, or that times out, waits for no other. What it shows depends only on
  its placeholder, its requests and those that they follow.
- A placeholder appears at its delay if its block is still waiting, and otherwise never. It stays
  until the wait is over, and for its minimum time even if a timeout comes meanwhile.
- A response that arrives after its timeout never replaces the error screen, unless the designer
  has allowed that for its request.
- A block's error appears at the first timeout among its requests and those that they follow. Only
  a placeholder's minimum time can put it off, or hide it until an allowed late response has come.
- If those requests are in time, the block shows no error and gets its content, however late the
  rest of the screen is.
- A request is sent exactly its pause after the screen opens, or after the response that it follows.
  It's never sent if that response never comes, or is late and not allowed.

Of **what's found in a run,** against [sight.stet](site/src/rules/sight.stet), which has its own
copy of the layout. Only buttons that are set to be tapped are judged, in the runs where they
appear. Any other button can move without being listed, even on a cleared screen.

- Every move of a button between an aim and its tap is listed, with its moment and distance. That
  goes for your tap and for each tap of a range, and the list says which of the range's it catches.
- The block that's blamed for a move is the one above the button that takes it furthest that way, or
  the highest if they tie.
- Every placeholder or error that shows for less than the limit is listed. The list has only these
  and the moves, in order of time.
- Your tap, and each tap of a range, lands where the button's middle was at the aim, on whatever
  shows there by then. If your tap misses, a move of that button is listed.
- A button's misses in a run are just the taps that don't land on it, each counted once, with what
  it hits. Shares are rounded halves up. Adding up and ordering the shares that the batch shows is
  only tested.
- Each block has the place and height that are described below, and fits on the kiosk. It never
  moves if all those above it keep their space.
- A block's track has its placeholder, error and content just when the replay does.
- Each run of a batch is judged in that way, on delays between each request's fastest and slowest
  times. That the delays are spread over those times is only tested.
- After a fix, no response times bring that problem back, though a later edit can. Another block may
  still move the button, or another request flash the error, and that's listed as its own problem.
  That a fix changes nothing else is only tested.

Of **ranges,** in [ranges.stet](site/src/rules/ranges.stet).

- In a steady run, on a kiosk or in a batch, every tap in every range lands on its button.
- Adding or widening a range hides no problem, and changes no blame. If a batch is cleared with the
  wider range, it's cleared with the narrower one.
- Without a range, a move is listed just when it comes between your aim and your tap.

Of **the all-clear,** which [clearance.stet](site/src/rules/clearance.stet) decides.

- A run's blocks that end in an error are just those that show one when the screen settles.
- A screen is cleared just when the kiosks are steady, no run of the batch goes wrong, and the share
  that ends in an error is within the limit. Finding whether the kiosks are steady is only tested.
- So in a cleared screen's batch, at most that share leaves a block waiting for a response that can
  never be used. Delays that the batch didn't try may still go wrong.

Of **adding, removing and moving** blocks and requests.

- They keep a design's rules: its ids are distinct, a block waits only for requests that are there,
  a request follows only one above it, and there are at most 24 blocks and 12 requests.
- After a request is removed, each block still waits for its other requests. That those which
  followed it now follow whatever it did is only tested.
- Moving a block loses none. Where it ends up is only tested.

Of **the list of earlier screens.** That New, Open and Undo keep the right screen, and save the list
or else say so, is only tested.

- Keeping a screen puts it first, once, and leaves the rest in order. It drops none of the newest
  nine, and none at all while a listed screen is being chosen.
- Taking a screen off the list removes no other.

### Checked as it runs

A change to one block or request is checked on every call, and stopped with an error if it would
break a design's rules, or leave your tap outside its range. A file or a saved screen that breaks
them is refused as it's read. A file is also refused for an unknown field at any depth, or a null in
place of a list or a switch, and the message names the field. A refused file changes nothing, which
is only tested.

### Only tested

The proofs don't rule out a crash or a hang, and they stop short of the page itself.

- Generated designs, whose ids aren't their positions, are compared with a kiosk that ticks through
  every millisecond and a film of it that has its own layout, on which each tap of a range is tried
  by itself. Only they and some examples check that no finding is listed twice, which of several
  late requests an error is blamed on, when a run ends, and how misses are joined on a track.
- Generated designs also check that an edit or a fix changes its own setting and nothing else, how
  a range's ends carry your tap along, and where replaying a run puts it.
- A drawn series of edits, New, Open and reloads in two tabs is compared with a model of the list of
  earlier screens. Another, of edits, Undo and Redo while the storage fills and empties, checks that
  neither tab erases the other's screen. Examples cover New and Open with full storage.
- Drawn clicks and taps on a crowded track are compared with a model of what's on top. Each kind of
  drag is tried on an unfinished entry, with a finger and a mouse, and drawn swipes start from all
  over the empty track. Touch is only emulated.
- Examples and page tests cover the fast and slow versions, the batch's counts and shares, the
  spread of its delays, when the page shows the all-clear and which buttons that names, saving,
  undo, files, dragging, the keys, the timeline's ticks, a group's marks and what the page draws.
- [test/edit_time.py](test/edit_time.py) checks that an edit of 24 blocks with the widest ranges
  takes at most three times as long as with none. Its cases take 1.1 to 1.8 times as long.

## Limits

- A browser has no lock on its storage, so if two tabs replace screens within a few milliseconds of
  each other, one may not be kept.
- The batch is a random sample, whose delays are mostly quick, so it can miss a narrow problem. A
  spinner that blinks only in the last 200 ms of a 10 s range is missed by about one batch in seven.
- Your run doesn't widen a request's range. If a response is dragged beyond its slowest time, the
  slow kiosk is the quicker of the two, and the batch tries nothing that late.
- The slowest edit that's known is only just within three times: changing the time from aim to tap,
  on a screen that has no problem without its ranges and hundreds of moves in each run with them.
  That takes about 90 ms in place of 30, which `test/edit_time.py --worst` measures.
- A click or tap on any part of a dot that's in view changes that dot alone. Where dots or handles
  overlap, the one that's drawn on top takes it. From the top down, that's the selected request's
  dot, your tap, a range's ends, and the other dots, last request first. "Waits for" reaches a dot
  that's hidden, and the inspector's fields reach a handle. A timeout is so thin that it also
  takes the 11 px of its request's bar on either side.
- A screen has at most 24 blocks and 12 requests, and each time is at most 60 seconds.

## Where the brief was silent

- Each block has its own error screen, so a late advert doesn't take down the whole kiosk.
- A placeholder's delay counts from when the screen opens, and a timeout from when its request is
  sent. A response that ties with either one wins.
- A request that follows a failed one is never sent, and its blocks show the error.
- A placeholder or an error *blinks* if it shows for under 300 ms. The passenger aims at a button
  500 ms before tapping it, and any move in between is reported. You can change both limits.
- If several blocks change at once, the one that takes the button furthest in the direction of its
  move is blamed, or the highest if they tie. Changes that cancel out aren't a move. So where blocks
  pull both ways, keeping one's space can uncover a move the other way, which has its own fix.
- A tap comes a set time after its button appears, and doesn't end the replay. Nobody aims at a
  button before it's there.
- A range whose ends meet is only one time, so the all-clear names its button too, and offers to
  widen it. It doesn't name a button that never appears, or that nobody taps.
- Turning a button's tap back on doesn't bring its range back, though Undo does.
- Runs and hits are ordered by their exact shares. A run that has no taps says so, and comes last.
- A move that doesn't catch your tap is a narrow mark on the track, and a click on its line goes to
  the moment of the move. Your tap's handle is colored when it misses, with or without a range.
- If a run has more than a dozen problems and some come from a range, its list shows the first four
  until you unfold it.
- A block whose late response is allowed has still timed out, so it doesn't rejoin its group.
- The top block keeps its switch, which joins it again if it's moved down. New content goes above
  the last buttons, so it takes a joined button away from the block that was above it, and may split
  a group.
- A group's bracket is red beside a block that drops out in your run. Dots run from when a block
  would have had its content alone to when its group does.
- A waiting block takes no room, a spinner or an error up to 72 px, and a skeleton the block's full
  height. One that keeps its space always takes its full height. The kiosk grows to fit its blocks.
- The first block starts 16 px down, and each that takes room has a gap of 12 px below it.
- Opening the screen that's already open replaces nothing, so nothing is kept. A chosen screen
  stays listed if the browser can't save it as the open one, and goes back on the list if its
  choice is undone. That may drop the oldest of ten.
- A finger or a pen stops drawing for good once it's over 8 px above or below where it began, and
  less far to the side. If it set off sideways, the browser won't scroll either. A mouse draws
  whichever way it goes.
- After a failed save, a screen that another tab has changed and then put back counts as unchanged.
- If the window changes between the page's two layouts, an unfinished entry is taken as it would be
  on leaving its field.
- A drag counts from where an unfinished entry puts its handle, and does nothing if the entry takes
  that handle away.

## The code

In site/src, rules/ has the plain functions and their claims, and state/ has the design, its
history, the earlier screens, any unfinished entry and the clock. stage/, timeline/, inspector/ and
report/ are the four panels.

It uses Stet's look, icons, data table, sortable list and its dragging, panes, undo, MultiSelect,
menus, dialog, toasts, tooltips, shortcuts and file button. Four parts that might have fitted are
left out. Tabs would hide the batch, which should be seen changing as you edit. The range slider
has two thumbs on one scale, where a track's handles can cross and count from a moving start, and
a range of taps has three that carry each other along.
Zoomable scales a whole picture and pans on a drag, where the timeline fits itself to its runs.
The list keys move along one row or column, where the batch's tiles are a grid.
