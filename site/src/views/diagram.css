.diagram {
  --panel: #111a21;
  container-type: inline-size;
  margin: 0;
  padding: 0.9rem 1rem 1.25rem;
  border-radius: 14px;
  color: #dbe5ec;
  background: radial-gradient(#ffffff10 1px, transparent 1px) 0 0 / 18px 18px, var(--panel);
  box-shadow: inset 0 0 0 1px #ffffff1a;
}

figcaption {
  display: grid;
  grid-template-columns: 1fr auto 1fr;
  gap: 1rem;
  margin: 0 0 1rem;
  color: #9fb1be;
  font: 600 0.72rem var(--font-mono);
  letter-spacing: 0.08em;
  text-transform: uppercase;
  overflow-wrap: anywhere;
}
figcaption :last-child { text-align: end }
.length { text-transform: none }

.board { display: grid; grid-template-columns: auto 1fr auto }
.strip, .run { position: relative }
.strip { width: 3.4rem }

/* A long name grows over the wires, and not off the panel. */
.strip:last-child .pin { right: 0 }
.pin {
  position: absolute;
  z-index: 1;
  min-width: 100%;
  padding: 0 0.3rem;
  translate: 0 -50%;
  border-radius: 4px;
  color: #22282c;
  background: linear-gradient(#e9e4d6, #cfc8b5);
  font: 700 0.76rem / 30px var(--font-mono);
  text-align: center;
  white-space: nowrap;
}
.pin.shared { outline: 2px solid #cfc8b5; outline-offset: 2px }
.pin.spare { color: #dbe5ec; background: var(--panel); outline: 1px dashed #9fb1be; outline-offset: -1px }

.sheath {
  position: absolute;
  inset: -6px 32% -6px 7%;
  border-radius: 12px;
  background: #1c2933;
  box-shadow: inset 0 0 0 1px #ffffff14;
}

.run > svg { position: absolute; inset: 0; width: 100%; height: 100%; overflow: visible }
path { fill: none; stroke-linecap: round; vector-effect: non-scaling-stroke }
.trace { stroke: var(--tone); transition: opacity 0.15s }
.trace.dimmed { opacity: 0.18 }
.measured { stroke-width: 2.5 }
.intended { stroke-width: 2; stroke-dasharray: 0.1 6 }
.is-failed .intended { stroke: #9fb1be }
.selected .measured { stroke-width: 4.5 }
.selected .intended { stroke-width: 3.5 }
.contact { stroke: #ffd9d5; stroke-width: 2.5 }
.contact.dot { stroke-width: 10 }

.lane {
  position: absolute;
  left: 7%;
  display: flex;
  align-items: center;
  gap: 0.35rem;
  width: 61%;
  height: 34px;
  padding: 0 5% 0 0.5rem;
  translate: 0 -50%;
  border-radius: 8px;
  opacity: 1;
  color: inherit;
  background: none;
}
.lane:disabled { cursor: default }
.lane:enabled:hover { background: #ffffff12 }
.lane[aria-pressed="true"] { background: #ffffff1c; box-shadow: inset 0 0 0 1.5px #ffffffb0 }

.tag, .mark {
  display: inline-flex;
  flex: none;
  align-items: center;
  gap: 0.15rem;
  height: 20px;
  padding: 0 0.4rem;
  border-radius: 99px;
  font: 700 0.72rem / 20px var(--font-mono);
}
.tag { justify-content: space-between; min-width: 2.8rem; color: var(--panel); background: var(--tone) }
.lane:has(.mark + .mark) .word { display: none }
.mark { color: var(--tone); background: var(--panel); box-shadow: inset 0 0 0 1px var(--tone) }
.tag :global(svg), .mark :global(svg) { width: 12px; height: 12px; stroke-width: 3 }

/* The circuit's name is written along the top of its wire. */
.circuit {
  flex: 1;
  align-self: start;
  overflow: hidden;
  font-size: 0.74rem;
  line-height: 15px;
  text-align: start;
  text-overflow: ellipsis;
  white-space: nowrap;
}

/* A narrow panel has room for a circuit's name or for its faults, but not for both. */
@container (width < 27rem) {
  .strip { width: 2.4rem }
  .lane { gap: 0.25rem; padding-left: 0.25rem }
  .circuit { font-size: 0.68rem }
  .lane:has(.mark) { justify-content: space-between }
  .lane:has(.mark) .circuit { display: none }
}
