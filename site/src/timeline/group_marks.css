.bracket {
  position: absolute;
  inset: 0 100% 0 auto;
  width: 7px;
  --ink: linear-gradient(var(--foreground) 0 0);
  --tick: var(--ink) left center / 100% 2px no-repeat;
  background: var(--tick), var(--ink) left var(--side, top) / 2px var(--reach, 100%) no-repeat;
}
.first { --side: bottom; --reach: 50% }
.last { --reach: 50% }
.dropped { --ink: linear-gradient(var(--failure) 0 0) }
