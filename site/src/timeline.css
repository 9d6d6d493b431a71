.timeline { display: grid; grid-template-columns: auto minmax(0, 1fr); gap: 0.4rem }

.track-names, .tracks { display: flex; flex-direction: column; gap: 3px }
.track-names { padding-top: calc(1.4rem + 3px) }

.track-names button {
  width: 2.1rem;
  height: 1.7rem;
  min-height: 0;
  border-radius: 4px;
  font-size: 0.75rem;
  text-align: center;
  color: var(--muted-foreground);
}

.track-names button[aria-pressed="true"] { background: #ffffff1c; color: var(--foreground) }
.track-names button[aria-label="Track V"], .track.is-picture { height: 3.4rem }

.tracks {
  position: relative;
  overflow: clip;
  cursor: col-resize;
  user-select: none;
  touch-action: pan-y;
}

.ruler {
  position: relative;
  height: 1.4rem;
  font: 0.68rem / 1.2rem var(--mono);
  color: var(--muted-foreground);
}

.ruler span {
  position: absolute;
  inset-block: 0;
  padding-left: 4px;
  border-left: 1px solid #ffffff38;
}

.track {
  position: relative;
  contain: layout paint;
  height: 1.7rem;
  border-radius: 4px;
  background: #ffffff0a;
}

.track > *, .playhead { position: absolute; inset-block: 0; box-sizing: border-box }

.clip {
  overflow: hidden;
  border-radius: 4px;
  box-shadow: inset -1px 0 var(--bench);
  background: oklch(0.4 0.07 var(--hue));
  color: #fff;
  font-size: 0.72rem;
  line-height: 1.7rem;
  white-space: nowrap;
}

/* An edge would hide a shot that's only a pixel wide. */
.clip.is-sliver { min-width: 1px; border-radius: 0; box-shadow: none }

.clip b { margin-left: 0.4rem }
.clip small { display: none }
.is-picture .clip { background: oklch(0.5 0.11 var(--hue)) }

.is-picture .clip small {
  display: block;
  overflow: hidden;
  margin: 0 0.4rem;
  color: #fff;
  font-size: 0.68rem;
  line-height: 1rem;
  text-overflow: ellipsis;
}

.track .clip.is-black { background: #000; color: #aaa }
.clip.is-flawed { border-bottom: 3px dotted var(--fault) }

.blend {
  background: linear-gradient(to top left, transparent 49.5%, #ffffff45 50.5%);
  border-radius: 4px 0 0;
}

.chosen { border: 2px solid #fff; border-radius: 4px }

/* A single frame has to show even when the whole film does. */
.gap, .overlap { min-width: 3px }
.gap { background: repeating-linear-gradient(135deg, var(--gap-color) 0 3px, #4a3508 3px 7px) }
.overlap { background: repeating-linear-gradient(45deg, var(--fault) 0 3px, #5c1019 3px 7px) }

.playhead {
  min-width: 2px;
  border-left: 2px solid #fff;
  background: #ffffff30;
  filter: drop-shadow(0 0 2px #000);
}

@media (max-width: 62rem) {
  .is-picture .clip small { display: none }
  .clip b { margin-left: 0.15rem; font-size: 0.6rem }
  .ruler span:not(:nth-child(3n + 1)) { display: none }
}
