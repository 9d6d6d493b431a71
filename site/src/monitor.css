.monitor {
  position: relative;
  overflow: hidden;
  min-height: 10rem;
  border-radius: 6px;
  background: #000;
  color: #fff;
}

.picture, .leader, .captions { position: absolute; inset: 0 }

.picture {
  background: radial-gradient(circle, oklch(0.52 0.11 var(--hue)), oklch(0.27 0.07 var(--hue)));
}

.picture.is-black { background: #000 }

/* Like the countdown on a film's leader, the sweep goes round once a second. */
.leader {
  background:
    radial-gradient(circle closest-side, transparent 79%, #ffffff30 80% 81%, transparent 82% 89%, #ffffff20 90% 91%, transparent 92%),
    linear-gradient(#ffffff1c 0 0) center / 100% 1px no-repeat,
    linear-gradient(#ffffff1c 0 0) center / 1px 100% no-repeat,
    conic-gradient(#00000030 var(--sweep), transparent 0);
}

.captions {
  display: flex;
  align-items: center;
  justify-content: center;
  gap: 0.5rem;
  padding: 0.5rem;
}

.caption { display: grid; flex: 1; justify-items: center; gap: 0.2rem; min-width: 0; margin: 0 }
.caption > * { overflow: hidden; max-width: 100%; text-overflow: ellipsis; white-space: nowrap }
.caption b { font-size: 1.7rem; line-height: 1.2 }
.caption small { min-height: 1.2rem; color: #fff; font-size: 0.75rem }

.burn-in {
  padding: 0.1rem 0.45rem;
  border-radius: 3px;
  background: #000000b0;
  font: 0.95rem var(--mono);
}

.is-shared b { font-size: 1.2rem }
.is-shared .burn-in { font-size: 0.8rem }

.nothing { margin: 0; font-size: 1.1rem; font-weight: 600; color: var(--muted-foreground) }
.nothing.is-gap { color: var(--gap-color) }

.flag {
  position: absolute;
  inset: 0 0 auto;
  background: #b3182c;
  font-size: 0.75rem;
  font-weight: 600;
  text-align: center;
}
