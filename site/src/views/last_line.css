header, .verdict { display: flex; flex-wrap: wrap; align-items: center; gap: 0.4rem }
h2 { margin-right: 0.6rem }
small { margin-left: 0.6rem }
.verdict { margin: 0; padding: 0; list-style: none }
.verdict li { margin: 0 }

.strip {
  display: flex;
  flex-wrap: wrap;
  font: clamp(1rem, 2.2vw, 1.6rem) / 1.3 var(--font-mono);
  font-variant-ligatures: none;
  white-space: pre;
}

/* This only wraps if added keys have made it wider than the page. */
.word { display: flex; flex-wrap: wrap }
.step { display: grid; grid-template-rows: 2.5rem 1.3em 1.3em; min-width: 1ch }
.mistake .due { background: var(--destructive-soft) }
.mistake .got { color: var(--destructive); background: var(--destructive-soft) }

/* A mistake that was left in is filled in red, and one that was erased is outlined in blue. */
.retyped .due { outline: 2px dashed var(--ink); outline-offset: -1px; border-radius: 3px }
.erased { color: var(--ink) }
.step .erased { display: grid; place-items: center; min-height: 1.3em; font-size: 0.52em }

/* A time belongs to a movement, so its bar stands between the two letters. */
.time { display: flex; align-items: end; translate: -0.4ch }
i { width: 0.8ch; background: var(--plain); border-radius: 3px 3px 0 0 }
.lagging { background: var(--slow) }
