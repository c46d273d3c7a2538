# Kiosk Waiting Screen Timeline

An editor for spinners, placeholders and content that arrives late. It replays one kiosk screen
under many response times, to find flicker and buttons that move just before a tap. It opens on an
airline's check-in, where a late seat map turns a tap on Continue into a £249 upgrade.

It's a web page with no server, written in Stet. Stet's pages are experimental, and this one has
been tried only in Chromium.

    stet run --watch    # serves it, and prints its address
    stet test           # runs the tests, some of them in Chromium
    stet prove          # proves the claims
    stet release        # writes the site to site/dist

## Using it

1. **Lay out the blocks.** Add them at the foot of the timeline, and reorder them by their grips.
   Click a name to give it a placeholder, with an appearance delay and a minimum time.
2. **Draw the requests.** Drag along the empty track, and then click the hollow dots to choose the
   blocks that wait. A request can follow another that's above it.
3. **Drag a response,** or a timeout, a bar or a tap. The middle kiosk follows, and replays when you
   let go, between a fast version and a slow one. The arrow keys move them too, and Escape cancels.
4. **Clear the batch.** After every edit, 200 sets of made-up delays are tried, and those that go
   wrong are listed. Click one to replay it, or take the fix beside a problem.

The screen is saved in the browser, and Export and Open keep it in a file. Every edit can be undone
until the page is reloaded or another tab changes the screen. Press `?` for the shortcuts.

## The rules

These are **proved** of the replay, for every design, set of response times and moment. They're
stated in [promises.stet](site/src/rules/promises.stet).

- Content never appears before all the responses it needs, and a request isn't sent before the
  response that it follows.
- A placeholder that has appeared stays for its minimum time, even if a timeout comes meanwhile.
- A response that arrives after its timeout never replaces the error screen, unless the designer
  has allowed that for its request.
- If every response is in time, no error shows and every block gets its content.
- Once a block's responses are in, and each is in time or allowed, only its placeholder's minimum
  time keeps its content back.

These smaller things are proved too.

- A block never moves if all those above it keep their space.
- The check on a placeholder finds a blink exactly when it shows for less than the limit.
- The stretches that are worked out for a block's track agree with the replay at every moment.
- Each made-up delay is between its request's fastest and slowest times.

The rest is **only tested**. The moment at which an error appears, and the list of what goes wrong
in a run, are compared on generated designs with plain models that watch every millisecond.
Generated designs also try the fixes, and adding and removing parts. Examples and page tests cover
where a tap lands, the batch's counts, saving, files, dragging and what the page draws. A steady batch
is a sample, and doesn't prove that a design is steady under every delay.

## Where the brief was silent

- Each block has its own error screen, so a late advert doesn't take down the whole kiosk.
- A placeholder's delay counts from when the screen opens, and a timeout from when its request is
  sent. A response that ties with either one wins.
- A request that follows a failed one is never sent, and its blocks show the error.
- A placeholder or an error *blinks* if it shows for under 300 ms. The passenger aims at a button
  500 ms before tapping it, and any move in between is reported. You can change both limits.
- A tap comes a set time after its button appears, and doesn't end the replay.
- A waiting block takes no room, a spinner or an error up to 72 px, and a skeleton the block's full
  height. One that keeps its space always takes its full height. The kiosk grows to fit its blocks.
- A screen has at most 24 blocks and 12 requests, and each time is at most 60 seconds.

## The code

In site/src, rules/ has the plain functions and their claims, and state/ has the design, its
history and the clock. stage/, timeline/, inspector/ and report/ are the four panels.

It uses Stet's look, icons, data table, sortable list and its dragging, panes, undo, MultiSelect,
menus, dialog, toasts, tooltips, shortcuts and file button. Three parts that might have fitted are
left out. Tabs would hide the batch, which should be seen changing as you edit. The range slider
has two thumbs on one scale, where a track's handles can cross and count from a moving start.
Zoomable scales a whole picture and pans on a drag, where the timeline fits itself to its runs.
