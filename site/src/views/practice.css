.practice {
  container-type: inline-size;
  padding: 1rem var(--inset);
  background: var(--card);
  border: 1px solid var(--border);
  border-radius: 14px;
  box-shadow: 0 12px 30px -22px rgb(60 30 10 / 0.5);
}

header, footer, .keys, .aims {
  display: flex;
  flex-wrap: wrap;
  align-items: center;
  gap: 0.5rem;
  color: var(--muted-foreground);
}

header, footer { justify-content: space-between }
footer { margin-top: 0.9rem; font-size: 0.85rem }
.aims { column-gap: 1.2rem }
.again b { font: 600 1rem var(--font-mono); font-variant-ligatures: none; color: var(--ink) }
.news { color: var(--primary-text); font-weight: 600 }

/* The two lines share a font, so that each typed letter is under its original. It shrinks for a
   line of very long words, which would wrap while its copy scrolled sideways. */
#original, #typing {
  font: clamp(1.05rem, min(2.95cqi, 163cqi / (var(--line-size) + 1)), 2rem) / 1.6 var(--font-mono);
  font-variant-ligatures: none;
  letter-spacing: 0;
}

#original { display: block; margin-top: 0.7rem; white-space: pre-wrap; cursor: text }

.in-focus {
  text-decoration: underline 0.09em var(--slow);
  text-underline-offset: 0.28em;
  text-decoration-skip-ink: none;
}

.done { color: var(--input) }
.mistyped { color: var(--destructive); background: var(--destructive-soft) }

.practice:focus-within .caret {
  background: color-mix(in oklab, var(--ink) 14%, transparent);
  box-shadow: -2px 0 var(--ink);
}

.line-end::after { content: "\a0" }

#typing {
  width: 100%;
  height: auto;
  padding: 0;
  color: var(--ink);
  caret-color: var(--ink);
  background: none;
  border: 0;
  border-bottom: 2px solid var(--border);
  border-radius: 0;
  outline: 0;
  box-shadow: none;
}

#typing:focus { border-color: var(--ink) }
#typing::placeholder { color: var(--input) }
