figure { container-type: inline-size; margin: 0 }
svg { display: block; width: 100%; overflow: visible }

text {
  font: 500 17px var(--font-mono);
  text-anchor: middle;
  dominant-baseline: central;
  text-transform: uppercase;
  fill: var(--plain);
}

/* The letters shrink with the keyboard, and would be under 12 pixels. */
@container (width < 490px) {
  text { font-size: 26px }
}

rect { fill: none; stroke: var(--plain); stroke-dasharray: 3 4 }
text.introduced { fill: var(--foreground) }

.introduced rect {
  fill: color-mix(in oklab, var(--finger) 16%, var(--card));
  stroke-dasharray: none;
  filter: drop-shadow(0 2px 0 var(--plain));
}

.bump { stroke: var(--input); stroke-width: 2; stroke-linecap: round }

.arrow { color: var(--slow); transition: opacity 0.2s }
.caught-up { color: var(--quick) }
.faded { opacity: 0.12 }
.edge, .widest, .shaft { fill: none; stroke: currentColor; transition: stroke-width 0.8s }
.widest { opacity: 0.24 }
.head { fill: currentColor }

/* The pale edge keeps arrows apart where they cross. */
.edge { stroke: var(--card); stroke-linejoin: round }

figcaption {
  display: flex;
  flex-wrap: wrap;
  justify-content: center;
  gap: 0.2rem 1.5rem;
  margin-top: 0.4rem;
  font-size: 0.85rem;
  color: var(--muted-foreground);
}

i { display: inline-block; width: 1.5rem; margin-right: 0.5rem; vertical-align: middle }
.now { height: 6px; background: var(--slow) }
.before { height: 11px; background: var(--slow); opacity: 0.24 }
.mended { height: 2px; background: var(--quick) }
