@import "stet/look";

@palette { color: #cf4520; gray: warm }

:root {
  --font-size: 15px;
  --font-heading: "Iowan Old Style", "Palatino Linotype", Charter, Georgia, serif;
  --font-mono: ui-monospace, "SF Mono", Menlo, Consolas, "DejaVu Sans Mono", monospace;
  --inset: clamp(1rem, 3vw, 2rem);
  --paper: light-dark(#f8f4ec, #161311);
  --ink: light-dark(#24507a, #9cc4ec);
  --slow: light-dark(#d9481f, #ff7d54);
  --quick: light-dark(#2b7f6e, #5fc4ae);
  --plain: light-dark(#cdc4b5, #554d45);
}

body { background: var(--paper) }

main {
  display: grid;
  grid-template-columns: minmax(0, 1fr);
  gap: 1.4rem;
  max-width: 76rem;
  margin-inline: auto;
  padding: 1.4rem var(--inset) 3rem;
}

p, h2 { margin: 0 }
h1 { font-size: 2rem; font-weight: 600 }
h1 em { color: var(--primary-text) }
h2 { font: 600 1.4rem / 1.3 var(--font-heading) }
h3 { margin-bottom: 0.7rem; font: 600 1.15rem var(--font-heading) }
[role=tabpanel] { padding-top: 1.2rem }

.masthead {
  display: flex;
  flex-wrap: wrap;
  justify-content: space-between;
  align-items: end;
  gap: 0.8rem 2rem;
}

.pair {
  padding: 0.1em 0.45em;
  font: 600 1rem var(--font-mono);
  font-variant-ligatures: none;
  color: var(--primary-text);
  background: var(--selected);
  border-radius: 6px;
}

/* Each finger has one color, on the keyboard and in the drawing of the hands. */
.left_little, .right_little { --finger: #9a7bc8 }
.left_ring, .right_ring { --finger: #5b97d1 }
.left_middle, .right_middle { --finger: #6aab6a }
.left_index { --finger: #dcae3c }
.right_index { --finger: #b08e72 }

.caption { margin-top: 0.8rem; font-size: 0.85rem; color: var(--muted-foreground) }

.in-words { font-size: 0.85rem; color: var(--muted-foreground) }
.in-words ol { display: flex; flex-wrap: wrap; gap: 0.2rem 1.2rem; padding: 0; list-style: none }
.in-words li { margin: 0 }

.bar {
  display: grid;
  grid-template-columns: 7.2rem 1fr 3rem;
  align-items: center;
  gap: 0.5rem;
  padding-block: 0.25rem;
}

.bar b { text-align: end; font-variant-numeric: tabular-nums }
.track { position: relative; height: 1.3rem }
.track i { position: absolute; inset-block: 0.25rem; background: var(--plain); border-radius: 2px }

.example { margin-bottom: 1rem }

.page-end {
  display: flex;
  flex-wrap: wrap;
  justify-content: space-between;
  align-items: center;
  padding-top: 0.8rem;
  font-size: 0.85rem;
  color: var(--muted-foreground);
  border-top: 1px solid var(--border);
}
