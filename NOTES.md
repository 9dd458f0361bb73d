# Notes

## Rules that must always hold
1. The people who wave are exactly those who fit my description.
2. Every crowd has an answer, which the game shows me if I give up. It singles out my friend within
   the word budget, in the briefest count that the game tells me, and no description is briefer,
   whichever words it uses. It follows the crowd's advice, so I can always earn 100 points with looks
   alone in the first three crowds, with neighbors in the next three, and with the neighbors of
   neighbors in the last four.
3. In the last four crowds, my friend can be identified only through the neighbors of neighbors,
   whichever words I use.
4. Unknown words cost nothing, and don't change who waves. Putting invisible characters anywhere in
   my line never changes what the messenger hears.
5. If my description is a single look, or starts with a neighbor word and has no `and`, then putting
   `not` in front makes exactly the other people wave.
6. I can see everything that a word can describe, with or without color.
7. I win a crowd exactly when I send a description within the budget that fits my friend and nobody
   else.
8. A win earns just the points that the screen offered for that description, which are at most 100,
   tip or no tip. More words never earn more points.
9. I play each of the ten crowds once, in order, and each counts once in my score.
10. A crowd has a tip exactly when I earned a star in the crowd just before it, in the same carnival.
11. Once a carnival has started, and until its scores, no run of typed text, pastes, Esc and Enter
    gives up a crowd or quits.
12. Opening the help, and coming back without answering Yes, changes nothing: not my line, my
    cursor, my tip or my score.

## Other rules
### Descriptions
- A word is a run of letters, and has to be spelled as it's listed, so "drummers" and "crown" are
  unknown. Anything that isn't a letter, an accent or invisible comes between words.
- An invisible character stays in my line, where it may show as a mark or a blank.
- A neighbor is one place to the left, to the right, up or down. There are no diagonals, and rows
  don't wrap around. A neighbor word with nothing after it asks for any neighbor there.
- A chain of neighbors may lead back to someone who was already mentioned, including my friend. One
  neighbor can also be mentioned twice, so one drummer is enough for `beside a drummer and beside a
  drummer`.
- Two `not`s in a row cancel. One that's last, or just before `and`, denies nothing. All are paid for.
- A description follows the advice when it leads no farther than its crowd calls for. Each neighbor
  word leads one step farther, `not` leads none, and each `and` goes back to my friend.

### Crowds and points
- A crowd's word budget is two or three more than its briefest count. A description that's over it
  still makes people wave.
- In the last four crowds my friend is never in a corner, since `not` could say so in one step.
- A tip reaches my score only as part of its crowd's points, so giving up loses it.

### Screens and keys
- What the messenger hears is shown on two lines, in terser English if it needs the room. A
  description within the budget is always shown whole. One that's over it may be cut off with "…",
  but all of it still counts.
- Where a tip would take a crowd's points over 100, the purse reads "150 - 2×20 = 110, pays 100".
  With fewer words than the briefest, which can't find my friend, it shows just what's left, tip
  included. Over the budget, no purse is shown.
- The heading says "Tip 10" only until that crowd ends. A star in the tenth says nothing of a tip.
- At a question, only Tab, Enter, Esc, Ctrl-C, Ctrl-Z and Ctrl-L do anything. Shift-Tab, the arrows
  and a paste don't.
- A terminal sends Alt as Esc, so an Esc that's followed within 50 ms by a letter is taken for Alt
  and that letter, and doesn't open the help.
- A terminal that's too small shows only a notice and ignores what's typed. The game goes on when
  it's larger, with my line, my cursor and any question as I left them.
- Nothing is saved between runs.
