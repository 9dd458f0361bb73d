# Notes

## Open questions about the spec
- **When do words cost points?** The spec doesn't say whether a description that fails is paid for.
  Here the crowd waves as you type, trying is free, and you pay for the description that finds your
  friend.
- **Is "mask" a word?** Everyone wears one, so it says nothing. It's unknown to the messenger, like
  "a", and so "tall red mask beside a drummer" costs four words.
- **Should following a crowd's advice be enough for 100 points?** Here it's enough to win within the
  budget. The best that it can earn is 20 to 60 points less in about 45% of the sixth and tenth
  crowds, and in 1% to 28% of each other crowd after the first. Dealing those again would change most
  numbered carnivals.
- **Should "not" and "and" be read as in English?** Here "not red" makes the red masks wave, since
  "not" is unknown. In "beside a drummer and a piper" it's your friend who's the piper. The screen
  says what the messenger heard. Reading them otherwise would change the answers and the crowds.

## Rules that must always hold
1. The people who wave are exactly those who fit my description.
2. Every crowd has a description within the word budget that singles out my friend.
3. Unknown words cost nothing, and don't change who waves.
4. I win a crowd exactly when I send a description within the budget that fits my friend and nobody
   else. More words never earn more points.
5. In the later crowds, my friend can be identified only through the neighbors of neighbors.
6. When the game tells me how brief a description can be, there's none briefer.
7. I can see everything that a word can describe, with or without color.
8. I can win every crowd within the budget by following its advice: with looks alone in the first
   three, with neighbors in the next three, and with the neighbors of neighbors in the last four.
9. I play each of the ten crowds once, in order. Each earns at most 100 points, and counts once in my
   score.

## Other rules
- Everyone fits an empty description, so the whole crowd is waving when it appears.
- A neighbor is one place to the left, to the right, up or down. There are no diagonals, and rows
  don't wrap around.
- `beside`, `above` or `below` with nothing after it asks for any neighbor there.
- A chain of neighbors may lead back to someone who was already mentioned, including the friend.
  One neighbor can also be mentioned twice, so one drummer is enough for `beside a drummer and beside
  a drummer`.
- A word is a run of letters, in either case, and has to be spelled as it's listed. "Drummers" and
  "crown" are unknown. So are "blué" and "métall", however the accent is typed. Anything else, such
  as a digit, a hyphen or an invisible character, comes between words.
- Every known word costs the same, including `and`, and a word that's repeated.
- A description that's over budget still makes people wave, but can't be sent.
- What the messenger hears is shown on two lines, and any more is cut off with "…", as it is for a
  chain of seven or so neighbors. All of the description still counts.
- Each crowd shows how many words its briefest description has, and its budget is two or three more.
- The answer that's shown is the briefest description, even if it leads farther than the advice does.
- Giving up on a crowd earns nothing, and the carnival goes on. Nothing is saved between runs.
- A terminal that's too small shows only a notice and ignores what's typed, and the game goes on
  when it's larger.
