# Describe Your Friend

Describe Your Friend is a word puzzle for the terminal, about saying just enough. Your friend is
somewhere in a masked carnival crowd, marked with hearts for you alone, and a messenger needs a
description. As you type, everyone who fits it waves. Your aim is to leave your friend waving alone,
in as few words as you can.

## Starting a game
The game needs a UTF-8 terminal of at least 80 by 24. Color helps, but isn't needed.

    stet build
    tmp/main       # a random carnival
    tmp/main 7     # carnival 7, which has the same crowds each time

Each crowd's heading shows the carnival's number, from 0 to 4294967295, so you can meet the same
crowds again.

## Your first crowd
Run `tmp/main 7`, and press Enter on the opening screen. Everyone fits an empty description, so the
whole crowd is waving. Type `tall`, and only six of them still are.

      WWW             WWW     (_)     _/~
    \(^.^)/   (_)   \(^.^)/ |(^.^)| \(>.<)/
      o°o    (>.<)    [X]     o°o     o°o
      / \    /[X]\    / \     / \     / \

              _/~   ♥ WWW ♥
      (_)   \(>.<)/ |(o.o)|   _/~     _/~
     (^.^)    [X]     o°o    (*.*)   (>.<)
     /[X]\    / \   ♥ / \ ♥  /o°o\   /[X]\

    Your friend is: tall

The list beside the crowd says that `o.o` is a blue mask, and nobody but your friend has one. Press
Ctrl-U to clear the line, type `a blue mask`, and press Enter. The messenger ignores "a" and "mask",
so you've used one word, and the game says:

    Found in 1 word, for 100 points!
    ★ It can't be said any more briefly.

Press Enter again for the next crowd.

## The words
The messenger knows nineteen words, in either case.

| About | Words |
|-|-|
| Looks | `tall` `short`, `crowned` `horned` `plumed`, `red` `blue` `green` `gold`, `drummer` `juggler` `piper` |
| Neighbors | `beside` `left` `right` `above` `below`. The words after one of these are about that neighbor. |
| Your friend again | `and` |
| Denying | `not`. Before a look, it denies that one look. Before a neighbor word, it denies everything up to the next `and`. |

In `beside a drummer above a piper`, it's the drummer who's above a piper. In `beside a drummer and
above a piper`, it's your friend. Sides are as you see the screen, so `left of a drummer` is one
place to the drummer's left. `not a red drummer` is a drummer whose mask isn't red, `not beside a red
drummer` has no such neighbor, and `not above` is the bottom row.

Any other word is free and ignored. That includes "or", "no" and "isn't", so `isn't red` makes the red
masks wave. The screen always tells you what the messenger heard.

Spaces (no-break ones too), digits and ordinary hyphens come between words, and an accent makes a word
unknown. Invisible characters, meaning those that Unicode calls default ignorable, are skipped as if
they weren't there. So `blue` with a soft hyphen inside is still `blue`, and `bluebell` with a
zero-width space inside is still unknown.

## Crowds and points
A carnival has ten crowds. In the first three, looks are enough. In the next three, someone is
dressed just like your friend, and you need their neighbors. In the last four, all that you can say of
your friend's neighbors fits that double too, and you need the neighbors of neighbors. Each crowd
gives this advice, but it's only advice, and a description may lead as far as you like.

Each crowd also shows how many words its briefest description has, and a word budget that you can't
send more than. Trying is free, and you pay only for the description that finds your friend. The
briefest earns 100 points, and each word more costs 20. Every known word counts, even `and` or one
that's repeated.

The briefest description also earns a star, and the messenger tips you 10, which goes in the next
crowd's purse alone. No crowd earns more than 100, so a tip helps only if you need more words there
than the briefest. One more then earns 90, and not 80.

If you give up on a crowd, you earn nothing for it, you're shown its answer, and the carnival goes on.

## The keys
Enter sends your description, and Ctrl-U clears it up to the cursor. Esc opens the help, where `g`
gives up on the crowd and `q` quits. Both ask first, and start on No. Tab switches between No and Yes,
Enter takes the one in brackets, and Esc means No.

At the scores, `n` starts a new carnival. There and on the opening screen, `q` quits at once, and so
does Ctrl-C anywhere.

A terminal that doesn't mark pastes sends a pasted Tab and line break as keys. The game can't tell
them from keys that you pressed, so at a question they could answer Yes.

## What's proved
The rules of the game are proved, which means that they hold for every carnival and everything that
you could type. The proofs are about what the game decides. That the keys and the screens pass those
decisions on faithfully is only tested.

- **What's heard.** The messenger hears exactly the known words in your line, in order. An unknown
  word costs nothing and doesn't change who waves, and an invisible character changes nothing that's
  heard, wherever you put it.
- **Who waves.** The people who wave are exactly those who fit your words, or who fit the answer once
  you've given up. If your description is a single look, or starts with a neighbor word and has no
  `and`, then putting `not` in front makes exactly the other people wave.
- **Every crowd can be won.** Its answer singles out your friend in the briefest count, which is
  within the budget, and no description does it in fewer words. The answer follows the crowd's advice,
  and sending its words earns 100 and the star.
- **The later crowds are as hard as they say.** In the last seven your friend has a double. No
  description, however long, singles them out without a neighbor, or in the last four, without a
  neighbor's neighbor.
- **Winning.** Sending your line wins exactly when its known words are within the budget, and fit
  your friend and nobody else. Otherwise it costs nothing, and the messenger's reason is true.
- **Points.** A win earns just the points that were on offer. In the briefest count, that's 100 and
  the star. A longer win earns no star, and 100 less 20 for each extra word, plus 10 if the crowd has
  a tip. That's always more than giving up, which earns nothing. A crowd has a tip exactly when the
  one just before it, in the same carnival, earned a star.
- **The carnival.** The ten crowds come once each and in order, with one reveler in each place. Each
  has to be won or given up before you go on, and can't be changed after that. Your score is the sum
  of their points.
- **Asking first.** A crowd is given up only while that question is being asked, with Yes chosen,
  and a question starts on No. Opening the help or a question, and going back without a Yes, leaves
  your line, your tip and your score as they were.
- **Arithmetic.** No index, sum or conversion in the game's own code can fail.

That every crowd can be won, and is as hard as it says, is checked as each one is dealt. Crowds are
dealt at random, and one that doesn't suit its place in the carnival is dealt again before you see
it. It's proved that this check passes just those that suit.

The proofs take the meaning of words such as "fit" from src/meaning.stet. They trust the game's own
list for how each word is spelled, and the unicode library for what's a letter, an accent or invisible.

## What's only tested
- **The keys.** Tests play random keys beside a plain model of the carnival. They check that, until
  the scores, no run of typed text, marked pastes, Esc and Enter gives up a crowd or quits. They also
  check that your cursor and your editing are as you left them after the help, a No or a terminal that
  was too small.
- **The screens.** Tests read each reveler's place, costume, hearts and arms back off the screen
  without color, and check that each mask is the color that its word says. They check the advice, the
  remarks, the purse's sum, the tips and the scores, and that the screens fit at 80 by 24.
- **The English.** Tests check that "The messenger hears" shows what each `not` denies, and isn't cut
  off within the budget. What it shows can be typed back in for the same cost and the same wavers. The
  answers that are shown are typed back in for every crowd of carnivals 1 to 40.
- **The carnival's number.** Tests check that a number gives the same crowds each time.
- **Hangs and crashes.** It isn't proved that dealing a crowd always ends, that the libraries never
  crash, or that the one `panic` in src/prose.stet is never reached. Tests deal many crowds, and play
  whole carnivals through the built program, without meeting any of those.

To run the proofs and the tests yourself, use `stet prove --thorough` and then
`stet test --thorough --scripts`. NOTES.md has the finer rules, and AGENTS.md is a guide to the code.
