.stage { container-type: size; background: radial-gradient(90% 90% at 50% 35%, #1c2c4e, #0b1426); color: #e9eefa }
.versions {
  --verdict: 3.5rem;
  display: grid;
  grid-template: auto minmax(0, 48cqw) var(--verdict) / repeat(3, minmax(0, 1fr));
  align-content: center;
  gap: 6px 12px;
  height: 100%;
  padding: 10px 14px 2px;
}
/* A range finds more moves, so their lists get more room where the kiosks can spare it. */
.varied { --verdict: clamp(3.5rem, 25cqh, 7.2rem) }
.version { display: grid; grid-row: span 3; grid-template: subgrid / minmax(0, 1fr) }
#own { --bezel: var(--signal) }
#own h2 { color: var(--signal) }
h2 { margin: 0; font-size: 0.9rem; text-align: center }
h2 small { margin-inline-start: 0.3em; color: #a5b3cf; font-size: 0.75rem; font-weight: 400 }

.verdict { overflow-y: auto; font-size: 0.75rem; line-height: 1.35; text-align: center }
.verdict ul { margin: 0; padding: 0; list-style: none }
.verdict .errors { margin: 0; color: var(--failure); overflow-wrap: anywhere }
.verdict li { color: var(--blink) }
.verdict .shift { color: var(--shift) }
.verdict .steady { color: var(--steady) }
.verdict :global(svg) { display: inline; margin-inline-end: 0.3em; vertical-align: -0.15em }
.verdict button { display: inline; color: inherit; font: inherit; text-align: inherit; text-wrap: pretty; overflow-wrap: anywhere }
.verdict button:hover { text-decoration: underline }

@container (width < 560px) {
  .versions { --verdict: 5.6rem; gap: 4px; padding-inline: 6px }
  h2 small { display: block; margin: 0 }
}
