# Reviews

Of the bugs below, only 6 is still open. The owner has settled the questions, and README.md has the
rules as they are now.

## 2027-01-08, at 763324b

I typed on the built page in Chromium: a skip at 24 places, gaps of 1,500 and 1,501 ms, texts at each
limit and with odd words, undo, a held key, two tabs, full storage, a damaged save, a save made by an
older build, and widths of 390 and 1,280. I also ran several hundred composed lines through the rules
with one known mistake each, left in or erased. No proved rule failed.

Each bug below was seen on the page. To get its line, give the line's words 15 times under *My text*,
and press *Another line* until the words that matter are in place. In what's typed, `<` is Backspace.

### Bugs, worst first

1. **A repeated word can end the line before its last word.**
   - Line: `sake glad hedge desk shelf field ideas flash`. Type it with "shelf" twice, and Space.
   - Right: it ends after "flash", with six extra keys, or 86%, and no "Again". README.md says that
     Space ends a line after its last word, and that repeating a word doesn't miss a neighbor that was
     typed whole.
   - Seen: it ends at the space after "ideas", and is recorded at 75%, with 11 mistakes in words that
     were typed rightly. It shows "Again: ideas flash", and "flash " lands in the next line's copy.
   - In composed lines, 440 of 2,035 repeats ended the line early. Extra letters can do it too. On a
     line that ends `wash ring`, the space after "washing" ends it, with two skips and "Again: ring".

2. **An erased mistake can bring back the next word, which had none.** The ticket says that "Again"
   only names words that were missed, and that erased extra letters miss their own word.
   - Line: `ideas hedge flash desk glad shelf field sake`. Type `flashes<<` for "flash", and the rest
     rightly.
   - Right: "Again: flash", as README.md has it for "gladly". The "es" didn't begin "desk".
   - Seen: "Again: desk", and "flash" doesn't come back. `flashed <<<` does the same.
   - Likewise, on `hedge team express field glad sake flash desk`, jump over "team" and mend it, as
     `expres<<<<<<team express`. That should give "Again: team", and gives "Again: team express".

3. **An erased mistake misses nothing if the next word begins with that word.**
   - Line: `fish fished flash desk sake field hedge glad`. Type `fsih fish<<<<<<<<ish fished`, and the
     rest rightly.
   - Right: "Again: fish", since the ticket counts a mistake that was erased.
   - Seen: 97% and one erased swap, but no "Again". Backing up at `fis` does give "Again: fish".
     Drills often put such words side by side, as in "feel feels" and "kid kids".

4. **A line can name one pair twice.** The last session noticed this too.
   - With nothing saved, give `flash desk ideas shelf glad field sake hedge` as the text. Copy the first
     line at 100 ms a key, but take 200 ms from s to k. In the second, type every "sk" as "sj".
   - Right: "This line works on sk".
   - Seen: "This line works on sk sk".

### For the owner to decide

README.md allows each of these, or doesn't rule it out.

- **Should an erased extra letter miss its word when it's also the next word's first?** The ticket says
  that an extra letter at either end does. Before "sake", `fields<` brings back nothing, and
  `fields <<` brings back "sake". Left in, "fields" brings back "field".
- **Should Enter end a line that lacks a word and has a slip in its last one?** It says "There's more
  of the line to type", and he has to back up or start over.
- **Should a damaged save be reported, and erased by *Forget my typing*?** With a profile that's cut
  short, the page starts from nothing without a word. After the next line and *Forget my typing*, the
  old times are still in the browser, under "profile.unread".
- **Should removing a text clear *Your last line*?** It goes on showing the text's words until the next
  line or a reload. Nothing that's saved has them.

## 2027-01-08, again, at 6bb208b

I looked where the review above didn't. On the built page in Chromium, I tried *Every pair*, *Patterns*
and *Progress*, keys typed after a click elsewhere, a second tab that was open, frozen or left and
brought back by Back, blocked storage, huge texts of nothing but punctuation or emoji, dark mode, and
widths from 320 to 1,000. I also ran over 200,000 made-up lines through a copy of the rules, with two
mistakes, a misread word, a held key or a slip that was erased twice. No proved rule failed.

Each bug below was seen on the page, and the four above are still open. Get each line as that review
says. In what's typed, `<` is Backspace.

### Bugs, worst first

5. **With two letters skipped in the last word, the line may not end, and then has a third mistake.**
   - Line: `flash glad sake desk field ideas shelf hedge`. Type `hde` for "hedge", and Space.
   - Right: it ends, with two mistakes, or 95%, as it does for `fed` when "field" is last. No word is
     left out, and README.md says to press Space or Enter after the last word.
   - Seen: Space doesn't end it, and Enter in its place says "There's more of the line to type". After
     the Space, Enter or a second Space ends it at 93%, with a swap, a skip and a wrong key. The wrong
     key is the Space that should have ended it.
   - In the rules, Space didn't end 234 of 5,000 lines whose last word lacked two letters, but not its
     last one. Others are `sis` for "sides" and `ribn` for "ribbon".

6. **After an extra letter at a word's end, a skip of the next word's first letter is lost.**
   - Line: `flash sake shelf glad field hedge desk ideas`. Type `gladk i<field` for "glad field".
   - Right: an extra key and an erased skip, or 95%, and "Again: glad field". README.md says that an
     erased mistake still counts, and `glad i<field` does count it.
   - Seen: 97%, one extra key, nothing erased, and "Again: glad". In the rules, 5,000 of 5,000 such
     lines lost a mistake.
   - With both left in, as `gladk ield`, it shows two wrong keys and no skip, and "Again: field". So
     then "glad" doesn't come back, though the ticket says that "gladk" misses it.

7. **A second tab doesn't wholly follow *Forget my typing*.** README.md says that it clears the missed
   words there and brings a new line, and gives only two limits, which aren't these.
   - In tab B, miss a word, and go to another address. In tab A, forget, and type one line. In B, press
     Back. Right: no "Again". Seen: the old line and its "Again", beside A's new totals. It's the same
     if B was frozen in the background.
   - With the first keys and no text, type two lines in A with some slow pairs, open B, and forget in A.
     Right: B gets a new line, under "Looking for your slow pairs". Seen, in three tries of four: B has
     0 lines typed and the example keyboard, but keeps its line and "This line works on ed le al". A
     drill in B goes on too, even after *Another line*.

8. **Space is lost after a click in the *Every pair* table.**
   - Type a line's first word, click a plain cell such as "steady", and type the rest, from its Space.
   - Right: 100%. README.md says that Space reaches a begun line from elsewhere on the page, unless it's
     on a control. It does after a click on the keyboard, *Weakest pairs* or *Your last line*.
   - Seen: the Space never reaches the copy, and the line is recorded at 97%, with a skip.

### For the owner to decide

- **Should an erased ending miss its word when its second letter is the next word's first?** This widens
  the first question above. Before "desk", `flashed<<` is scored as one wrong key in place of the space,
  and brings back nothing. In the rules, 349 of 5,000 erased endings such as "ed" and "es" brought back
  nothing, in this way or that one.
- **Should giving the same text again clear a second tab's "Again"?** It keeps its line and its missed
  words, though README.md says that replacing a text clears them there too.
