# Reviews

## 2027-01-07, after tips were added (2ba8d1f)
**No bug was found.**

### What was tried
All of it was played through the built program, on a terminal, knowing only what the screen showed.

- **200 carnivals** (0, 100 to 297, and 4294967295), beside a separately written model and search. In
  each of their 2,000 crowds, 12 random descriptions raised the right arms, and "The messenger hears"
  kept their meaning and cost. The briefest count was the least, and the shown answer followed the
  advice and singled out the friend. No crowd took over 0.1 s to appear.
- **The same carnivals again,** with a random mix of stars, longer wins up to the budget, and giving
  up. Each tip, offer, payment and score was right, taking 100 as the most that a crowd pays.
- **Odd text:** capitals, accents, emoji, wide letters, control and invisible characters, pasted line
  breaks, and spare `not`s and `and`s. Of 1,000 nine-word descriptions picked for their long English,
  none was cut off.
- **Long lines.** A pasted megabyte takes 0.3 s. Sent as single keys all at once, as by a terminal
  that doesn't mark pastes, 4,000 characters take 1 s and 16,000 take 15 s.
- **Doing things twice or late:** Enter after a win and at the scores, `g` after a win, and undo and
  yank in the next crowd.
- **The terminal:** sizes from 1 by 1 to 300 by 100, no color, no terminal, three signals and bad
  carnival numbers.

### For the owner to decide
1. **Should a tip add to a second star in a row?** In carnival 7, send "blue", and then type any two
   known words in the second crowd. The purse reads "150 - 2×20 = 100 max", so a player who earns
   every star is told of nine tips and is paid none. The help and NOTES.md's rule 9 say that no crowd
   pays over 100, but the ticket's sums alone give 110. This is NOTES.md's open question.
2. **Should the game point out words that it ignores?** "isn't red" is heard as "a red mask", "red or
   blue" as "a red blue mask", and "beside two drummers" as "beside someone". NOTES.md says so, the
   screen shows what was heard, and trying is free, so it can confuse a player but loses no points.
3. **Should the help keep the cursor's place?** Type "tall green", press Ctrl-A, and open and close
   the help. The line is kept, but the cursor is now at its end.

## 2027-01-07, a second look at the same code (83b0bed)
**No bug was found.**

### What was tried
This looked where the review above didn't. It used the built program, mostly inside tmux.

- **Slow deals.** 10,000 random carnivals, with each one's keys typed ahead in a single burst, all
  reached the scores with no panic. The slowest dealt its crowds in 0.2 s in all.
- **The answers' English.** In carnivals 5000 to 5099, each answer led just as far as its crowd's
  advice. An example of each of their 27 sentence shapes was read, and none was ambiguous.
- **Editing in the middle of the line.** After each of 500 random bursts of typing, pasting, moving
  and deleting, with some resizes, the line and its word count agreed with a model, and the screen
  was the same as after a full repaint.
- **A random carnival's number.** After `n`, the number on the scores gave the same crowds again.
- **Other keys:** Tab, the keypad's Enter, CR LF, Ctrl-D, Ctrl-S, Ctrl-Backslash, Alt with a key, bytes that
  aren't UTF-8, Enter held down, and "green q" pasted into the help, which neither gave up nor quit.
- **The shell:** Ctrl-Z, a resize while stopped, `bg` and `fg` all kept the game. Closing the terminal
  left no process. `TERM` as dumb, linux, vt100 or unset, and the C locale, all played.
- **A long sitting.** Two idle minutes took 0.2 s of CPU and no more memory, and after 28,000 keys it
  held 6 MB.

### For the owner to decide
The three questions above are still open.

1. **Should giving up or quitting ask first?** In carnival 7, type "tall ", press Esc, as many people
   do to clear a line, and go on typing "green". Its `g` gives up the crowd for good. "gold",
   "juggler" and "right" have a `g` too, and a `q` ends the carnival. The help and README.md both
   name these keys, so it's as described, but a slip costs the crowd's points and any tip.
2. **Should the carnival's number be shown before the scores?** It appears nowhere else, so a player
   who quits a random carnival early, or presses `n` without noting it, can't meet those crowds again.

### Noticed
If a paste begins and its end mark never arrives, every key is taken as part of it, even Ctrl-C. The
game was still waiting after 40 s, and went on when the mark came. That's the terminal library's
reading of pastes, and a working terminal always sends the mark.
