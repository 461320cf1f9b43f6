# Reviews

## 2027-01-08, at 763324b

I typed on the built page in Chromium: a skip at 24 places, gaps of 1,500 and 1,501 ms, texts at each
limit and with odd words, undo, a held key, two tabs, full storage, a damaged save, a save made by an
older build, and widths of 390 and 1,280. I also ran several hundred composed lines through the rules
with one known mistake each, left in or erased. No proved rule failed.

Each bug below was seen on the page. To get its line, give the line's words 15 times under *My text*,
and press *Another line* until the words that matter are in place. In what's typed, `<` is Backspace.

### Bugs, worst first

1. **A repeated word can end the line before its last word.**
   - Line: `sake glad hedge desk shelf field ideas flash`. Type it with "shelf" twice, and Space.
   - Right: it ends after "flash", with six extra keys, or 86%, and no "Again". README.md says that
     Space ends a line after its last word, and that repeating a word doesn't miss a neighbor that was
     typed whole.
   - Seen: it ends at the space after "ideas", and is recorded at 75%, with 11 mistakes in words that
     were typed rightly. It shows "Again: ideas flash", and "flash " lands in the next line's copy.
   - In composed lines, 440 of 2,035 repeats ended the line early. Extra letters can do it too. On a
     line that ends `wash ring`, the space after "washing" ends it, with two skips and "Again: ring".

2. **An erased mistake can bring back the next word, which had none.** The ticket says that "Again"
   only names words that were missed, and that erased extra letters miss their own word.
   - Line: `ideas hedge flash desk glad shelf field sake`. Type `flashes<<` for "flash", and the rest
     rightly.
   - Right: "Again: flash", as README.md has it for "gladly". The "es" didn't begin "desk".
   - Seen: "Again: desk", and "flash" doesn't come back. `flashed <<<` does the same.
   - Likewise, on `hedge team express field glad sake flash desk`, jump over "team" and mend it, as
     `expres<<<<<<team express`. That should give "Again: team", and gives "Again: team express".

3. **An erased mistake misses nothing if the next word begins with that word.**
   - Line: `fish fished flash desk sake field hedge glad`. Type `fsih fish<<<<<<<<ish fished`, and the
     rest rightly.
   - Right: "Again: fish", since the ticket counts a mistake that was erased.
   - Seen: 97% and one erased swap, but no "Again". Backing up at `fis` does give "Again: fish".
     Drills often put such words side by side, as in "feel feels" and "kid kids".

4. **A line can name one pair twice.** The last session noticed this too.
   - With nothing saved, give `flash desk ideas shelf glad field sake hedge` as the text. Copy the first
     line at 100 ms a key, but take 200 ms from s to k. In the second, type every "sk" as "sj".
   - Right: "This line works on sk".
   - Seen: "This line works on sk sk".

### For the owner to decide

README.md allows each of these, or doesn't rule it out.

- **Should an erased extra letter miss its word when it's also the next word's first?** The ticket says
  that an extra letter at either end does. Before "sake", `fields<` brings back nothing, and
  `fields <<` brings back "sake". Left in, "fields" brings back "field".
- **Should Enter end a line that lacks a word and has a slip in its last one?** It says "There's more
  of the line to type", and he has to back up or start over.
- **Should a damaged save be reported, and erased by *Forget my typing*?** With a profile that's cut
  short, the page starts from nothing without a word. After the next line and *Forget my typing*, the
  old times are still in the browser, under "profile.unread".
- **Should removing a text clear *Your last line*?** It goes on showing the text's words until the next
  line or a reload. Nothing that's saved has them.
