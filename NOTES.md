# Notes

## Open questions about the spec
None.

## Rules that must always hold
1. The people who wave are exactly those who fit my description.
2. Every crowd has a description within the word budget that singles out my friend.
3. Unknown words cost nothing, and don't change who waves.
4. I win a crowd exactly when I send a description within the budget that fits my friend and nobody
   else. More words never earn more points.
5. In the later crowds, my friend can be identified only through the neighbors of neighbors,
   whichever words I use.
6. When the game tells me how brief a description can be, there's none briefer, whichever words it
   uses.
7. I can see everything that a word can describe, with or without color.
8. In every crowd, I can earn 100 points by following its advice: with looks alone in the first
   three, with neighbors in the next three, and with the neighbors of neighbors in the last four.
9. I play each of the ten crowds once, in order. Each earns at most 100 points, tip or no tip, and
   counts once in my score.
10. An answer that the game shows me follows that crowd's advice, and singles out my friend in the
    briefest count.
11. If my description is a single look, or starts with a neighbor word and has no `and`, then putting
    `not` in front makes exactly the other people wave.
12. A crowd has a tip exactly when I earned a star in the crowd just before it, in the same carnival.
13. When I find my friend, I earn just the points that the screen offered for that description.
14. Once a carnival has started, and until its scores, no run of typed text, pastes, Esc and Enter
    gives up a crowd or quits.
15. Opening the help, and coming back without answering Yes, changes nothing: not my line, my
    cursor, my tip or my score.
16. Putting invisible characters anywhere in my line never changes what the messenger hears.

## Other rules
- A description follows the advice when it leads no farther than its crowd calls for. Each neighbor
  word (`beside`, `left`, `right`, `above` or `below`) leads one step farther, `not` leads none, and
  each `and` goes back to my friend.
- The advice is only advice. A description that leads farther is heard, makes people wave, and wins
  and earns by its number of words. "Briefest" is the least over all descriptions, however far they
  lead.
- Trying is free. I pay only for the description that finds my friend.
- A tip puts 10 more points in its crowd's purse. It reaches my score only as part of that crowd's
  points, so giving up loses it.
- The heading says "Tip 10" only until that crowd ends. A star in the tenth says nothing of a tip.
- Where a tip would take a crowd's points over 100, the purse reads "150 - 2×20 = 110, pays 100".
  With fewer words than the briefest, which can't find my friend, it shows just what's left, tip
  included.
- "mask" is an unknown word, and so is free: "tall red mask beside a drummer" costs four words.
- `and` always goes back to my friend, so in "beside a drummer and a piper" my friend is the piper.
- Someone "left of a drummer" stands one place to that drummer's left, as I see the screen.
- Before a look, `not` denies that one look, of whoever is being described there. Before a neighbor
  word, it denies everything from there to the next `and`, so someone with no neighbor there fits.
- Two `not`s in a row cancel. One that's last, or just before `and`, denies nothing. All are paid for.
- "or", "no" and "isn't" are unknown words, so "isn't red" makes the red masks wave.
- Everyone fits an empty description, so the whole crowd is waving when it appears.
- A neighbor is one place to the left, to the right, up or down. There are no diagonals, and rows
  don't wrap around.
- A neighbor word with nothing after it asks for any neighbor there.
- A chain of neighbors may lead back to someone who was already mentioned, including the friend.
  One neighbor can also be mentioned twice, so one drummer is enough for `beside a drummer and beside
  a drummer`.
- A word is a run of letters, in either case, and has to be spelled as it's listed. "Drummers" and
  "crown" are unknown. So are "blué" and "métall", however the accent is typed. Anything else that
  isn't invisible, such as a digit or a hyphen, comes between words.
- An invisible character stays in my line, where it may show as a mark or a blank, as a soft hyphen
  does in some terminals. It's skipped all the same.
- Every known word costs the same, including `and`, and a word that's repeated.
- A description that's over budget still makes people wave, but can't be sent.
- What the messenger hears is shown on two lines, in terser English if it needs the room. A
  description within the budget is always shown whole. One that's over it may be cut off with "…",
  but all of it still counts.
- In the last four crowds my friend is never in a corner, since `not` could say so in one step.
- Each crowd shows how many words its briefest description has, and its budget is two or three more.
- At a question, every key but Tab, Enter and Esc does nothing, even Shift-Tab and the arrows, and
  so does a paste. Ctrl-C, Ctrl-Z and Ctrl-L work there as they do everywhere.
- A terminal sends Alt as Esc, so an Esc that's followed within 50 ms by a letter is taken for Alt
  and that letter, and doesn't open the help.
- Giving up on a crowd earns nothing, and the carnival goes on. Nothing is saved between runs.
- A terminal that's too small shows only a notice and ignores what's typed, and the game goes on
  when it's larger, with my line, my cursor and any question as I left them.
