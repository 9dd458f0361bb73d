# Describe Your Friend

A game for the terminal. Your friend is somewhere in a masked carnival crowd, marked for you alone,
and a messenger needs a description. As you type, everyone who fits it waves. Get it down to your
friend alone, in as few words as you can.

    ♥ _/~ ♥           WWW
    \(>.<)/   (_)    (^.^)
      -=♪    (o.o)   /o°o\
    ♥ / \ ♥  /[X]\    / \

    Your friend is: tall red mask beside a drummer

## Running it
It needs a UTF-8 terminal of at least 80 by 24. Color helps, but isn't needed.

    stet build
    tmp/main       # a random carnival
    tmp/main 7     # carnival 7, which has the same crowds each time

Enter sends the description, and Ctrl-U clears it. Esc opens the help, where `g` gives up on a crowd
and shows its answer, and `q` quits.

## The words

| About | Words |
|-|-|
| Looks | `tall` `short`, `crowned` `horned` `plumed`, `red` `blue` `green` `gold`, `drummer` `juggler` `piper` |
| Neighbors | `beside` `above` `below`. The words after one of these are about that neighbor. |
| Your friend again | `and` |

So in `beside a drummer above a piper`, it's the drummer who's above a piper. In `beside a drummer
and above a piper`, it's your friend. Any other word is free and ignored, even "not".

There are ten crowds. In the first three, looks are enough. In the next three, someone is dressed
just like your friend. In the last four, so are their neighbors, and you need the neighbors of
neighbors. The briefest description earns 100 points, and each word more costs 20, up to the crowd's
word budget.

## What's proved
- The people who wave are exactly those who fit the words that the messenger heard.
  src/meaning.stet says what it is to fit. Splitting a line into words, and drawing the waves, are
  only tested.
- An unknown word leaves what the messenger hears unchanged, so it costs nothing.
- Sending a description wins exactly when it's within the budget, and fits your friend and nobody
  else. A win earns the crowd's purse less 20 for each word, which is always more than nothing.
  Adding up the score is only tested.
- In a crowd that's meant to need neighbors, or neighbors of neighbors, no description of any length
  singles out your friend without them.

## What's checked as it runs
Every crowd has a description within the budget that singles out your friend. Crowds are dealt until
a search finds one, which is checked on every deal, and it's proved that no crowd is played without
one. That the dealing ends is only tested.

## What's only tested
- That no description is briefer than the one that the game calls briefest. It's compared with
  trying every description.
- The screens and keys, including that everything that a word describes can be seen without color.
- Two whole carnivals, played through the built program by test/run.stet.
