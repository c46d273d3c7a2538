.timeline {
  container-type: inline-size;
  --row: 26px;
  --names: 180px;
  --end: 18px;
  display: grid;
  grid-template: auto minmax(0, 1fr) / minmax(0, 1fr);
  height: 100%;
  background: var(--background);
  user-select: none;
}
header { display: flex; flex-wrap: wrap; align-items: center; justify-content: space-between; gap: 6px 16px; padding: 8px var(--end) 8px 12px }
.prompt { display: flex; align-items: center; gap: 4px; margin: 0; font-size: 0.8125rem; font-weight: 600 }
.prompt i { width: 14px; height: 14px; border: 3px solid var(--primary); border-radius: 50%; background: white }
.legend { color: var(--muted-foreground); font-size: 0.75rem; line-height: 15px }
.legend ul { display: flex; flex-wrap: wrap; justify-content: space-between; gap: 0 10px; margin: 0; padding: 0 }
.legend li { display: flex; align-items: center; gap: 5px }
.legend i { width: 16px; height: 10px; border-radius: 2px }
.legend .group-sample { width: 7px; height: 12px; border: 2px solid var(--foreground); border-right: 0; border-radius: 0 }
.legend .held { width: 18px; height: 6px }
.legend .range-sample { border-inline: 2px solid var(--foreground); border-radius: 0; background: linear-gradient(var(--foreground) 0 0) center / 100% 2px no-repeat }
.legend .miss-sample { height: 6px; border-radius: 3px; background: var(--shift) }
.legend b { color: var(--failure) }

.scroller { overflow: hidden auto }
.lines { position: relative; overflow-x: clip }

.ruler { display: grid; height: var(--row); padding-inline: var(--names) var(--end); position: sticky; top: 0; z-index: var(--layer-ruler); border-block: 1px solid var(--border); background: var(--muted) }
.tick { color: var(--muted-foreground); font-size: 0.6875rem; white-space: nowrap; translate: 5px -50% }
/* The slider can't be seen. It overhangs by half its thumb, so that the thumb is under the cursor. */
.ruler input { position: absolute; inset: 0 -8px; width: calc(100% + 16px); max-width: none; height: 100%; margin: 0; opacity: 0; cursor: col-resize }
.cursor { width: 12px; height: 18px; border: 1px solid #8a6500; border-radius: 3px 3px 7px 7px; background: var(--signal); pointer-events: none }
input:focus-visible + .cursor { outline: 2px solid var(--ring); outline-offset: 1px }

.overlay { position: absolute; inset: 0 var(--end) 0 var(--names); pointer-events: none }
.playhead { width: 2px; height: 100%; background: #e5ae12 }

@container (width < 880px) {
  .legend { display: flex; flex-wrap: wrap; column-gap: 8px }
  .legend ul { column-gap: 8px }
}

@container (width < 640px) {
  .scroller { --names: 130px; --row: 32px; --end: 12px }
  .tick:nth-child(even) { visibility: hidden }
}
