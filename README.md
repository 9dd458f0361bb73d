# Describe Your Friend

A game for the terminal. Your friend is somewhere in a masked carnival crowd, marked for you alone,
and a messenger needs a description. As you type, everyone who fits it waves. Get it down to your
friend alone, in as few words as you can.

    ♥ _/~ ♥           WWW
    \(>.<)/   (_)    (^.^)
      -=♪    (o.o)   /o°o\
    ♥ / \ ♥  /[X]\    / \

    Your friend is: tall red mask beside a drummer

## Running it
It needs a UTF-8 terminal of at least 80 by 24. Color helps, but isn't needed.

    stet build
    tmp/main       # a random carnival
    tmp/main 7     # carnival 7, which has the same crowds each time

Each crowd's heading shows the carnival's number, so you can come back to one that you left.

Enter sends the description, and Ctrl-U clears it up to the cursor. Esc opens the help, where `g`
gives up on a crowd and shows its answer, and `q` quits. Both ask first, and start on No: Tab
switches between No and Yes, Enter takes the one in brackets, and Esc means No. On the opening screen
and at the scores, `q` quits at once, and so does Ctrl-C anywhere.

## The words

| About | Words |
|-|-|
| Looks | `tall` `short`, `crowned` `horned` `plumed`, `red` `blue` `green` `gold`, `drummer` `juggler` `piper` |
| Neighbors | `beside` `left` `right` `above` `below`. The words after one of these are about that neighbor. |
| Your friend again | `and` |
| Denying | `not`. Before a look, it denies that one look. Before a neighbor word, it denies everything up to the next `and`. |

So in `beside a drummer above a piper`, it's the drummer who's above a piper. In `beside a drummer
and above a piper`, it's your friend. Sides are as you see the screen, so `left of a drummer` is one
place to the drummer's left. `not a red drummer` is a drummer whose mask isn't red, `not beside a red
drummer` has no such neighbor, and `not above` is the bottom row. Any other word is free and ignored.

Spaces (no-break ones too), digits and ordinary hyphens come between words, and an accent makes a word
unknown. Invisible characters, meaning those that Unicode calls default ignorable, are skipped as if
they weren't there, so they neither split a word nor change it. `blue` with a soft hyphen inside is
still `blue`, and `bluebell` with a zero-width space inside is still unknown.

There are ten crowds. In the first three, looks are enough. In the next three, someone is dressed
just like your friend. In the last four, all that you can say of your friend's neighbors fits that
double too, and you need the neighbors of neighbors. The briefest description earns 100 points, and
each word more costs 20, up to the crowd's word budget. Following a crowd's advice is always enough
for 100, though a description may lead as far as you like.

The briefest description also earns a star, and the messenger tips you 10, which goes in the next
crowd's purse alone. No crowd earns more than 100, so a tip helps only if you need more words there
than the briefest: one more earns 90, and not 80.

## What's proved
These rules are proved of the game's state. That the keys lead to it and that the screen shows it,
from the waving arms to the points on offer, is only tested. src/meaning.stet says what it is to
spell a word, to fit a description and to single someone out. A crowd's *answer* is the description
that you're shown if you give up.

- **Hearing.** The messenger hears exactly the known words in your line, in order and in either
  case. An unknown word adds nothing, so it costs nothing and doesn't change who waves. An
  invisible character can be put anywhere in your line, and the same words are heard.
- **Waving.** The people who wave are exactly those who fit those words, or who fit the answer once
  you've given up.
- **Not.** If your description is a single look, or starts with a neighbor word and has no `and`,
  putting `not` in front makes exactly the other people wave.
- **Following the advice is enough for 100 points.** The answer uses looks alone in the first three
  crowds, leads no farther than neighbors in the next three, and no farther than neighbors of
  neighbors in the last four. Sending its words earns 100 and the star.
- **Later crowds need neighbors.** In the last seven your friend has a double. No description,
  however long, singles them out without a neighbor, or in the last four, a neighbor's neighbor.
- **The briefest is the briefest.** The answer singles out your friend in that crowd's briefest
  count, which is within its budget. No description does it in fewer words, whichever it uses and
  however far it leads.
- **Winning.** Sending your line wins exactly when its known words are within the budget, and fit
  your friend and nobody else. Otherwise it costs nothing, and the messenger's reason is true.
- **Points.** A win in the briefest count earns 100 and the star, with or without a tip. A longer
  one earns no star, and 100 less 20 for each extra word, plus 10 if the crowd has a tip. That's
  always more than giving up, which earns nothing. A crowd that has ended can't be changed.
- **The offer.** A win earns just the points that were on offer for that description.
- **Tips.** A crowd has a tip exactly when the one just before it, in the same carnival, earned a
  star. The score moves only when you find your friend.
- **Asking first.** A crowd is given up only while that question is being asked, with Yes chosen. A
  question starts on No. Opening the help, asking, switching the answer and going back to the crowd
  leave your line, your tip and your score as they were. Quitting and the cursor are only tested.
- **The carnival.** The ten crowds are played once each and in order, with one reveler in each
  place. A crowd has to be won or given up before the next, and the last before the scores. The
  score is the sum of their points, with each counted once.
- **No slips.** No index, sum or conversion in the game's own code can fail, on any screen.

### Where the proofs stop
- They begin at App's methods, such as `describe`, `send` and `move_on`, and end at the state that
  those leave. Which key calls which, the editing of the line, and all that's drawn are only tested.
- They don't say that the game never hangs. That dealing a crowd ends is only tested.
- That the libraries don't panic, and that the one `panic` in src/prose.stet is never reached, are
  only tested.
- They take how each word is spelled from the code, and a test compares that with the table above.
  What counts as a letter, an accent or invisible is the unicode library's decision.

## What's checked as it runs
Crowds are dealt at random, and each is searched before you see it. One that doesn't match its advice
and its briefest count is dealt again. It's proved that this check passes just those that match.

## What's only tested
- The screens and keys. Random keys are played beside a plain model of the carnival, and each
  reveler's place, costume, hearts and arms are read back off the screen, without color.
- That each crowd shows the right advice, budget and briefest count, and that the remarks and the
  purse under it agree with the arms, the words and what a win pays.
- That the sum in every purse is true, and fits on its row.
- That until the scores, no run of typed text, pastes, Esc and Enter gives up a crowd or quits.
- That after the help, a No or a terminal that was too small, the screen and the cursor are as you
  left them, and editing goes on as if you'd never been away.
- That a tip is told of under the star, except in the tenth crowd, and shown in the next heading.
- That each mask is the color that its word says.
- That all nineteen words and the whole help fit at 80 by 24.
- That "The messenger hears" shows what each `not` denies, isn't cut off within the budget, and
  costs the same and makes the same people wave when it's typed back in.
- That the screen shows the answer, and that as it's put into English it leads just as far and can
  be typed back in at the same cost. That's played for every crowd of carnivals 1 to 40.
- That a carnival's number gives the same crowds each time, and fits in every heading at 80 by 24.
- Two whole carnivals, played through the built program by test/run.stet, and a random one that's
  left early and started again by its number.
