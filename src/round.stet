// One crowd being played: what's been typed, who's waving, and how it ended.
import ./crowd
import ./levels { Level }
import ./meaning { fits, singles_out, words_in }
import ./puzzle { Puzzle }
import ./words { Word }

pub const word_price = 20
pub const best_points = 100
pub const tip_points = 10

// Words are paid for out of a purse. The briefest description leaves `best_points` and any tip.
pub fn purse(level: Level, has_tip: Bool) -> Int {
  tip = if has_tip { tip_points } else { 0 }
  best_points + word_price * level.briefest + tip
}

pub type Outcome = found(word_count: Size, points: Int) | gave_up

pub fn Outcome.points(self) -> Int {
  match self {
    :found(_, points) => points
    :gave_up => 0
  }
}

// Whether this earns the star in a crowd at this level.
pub fn Outcome.is_briefest(self, level: Level) -> Bool {
  self is :found(word_count, _) and word_count == level.briefest
}

// What a win earns. The numbers are README.md's, and not the constants above, so that a slip in
// those is caught.
pub spec fn fair_points(level: Level, has_tip: Bool, word_count: Int) -> Int {
  extra_words = word_count - level.briefest
  100 - 20 * extra_words + if has_tip and extra_words > 0 { 10 } else { 0 }
}

// Whether this is how a crowd at this level can end.
pub spec fn is_fair(level: Level, has_tip: Bool, outcome: Outcome) -> Bool {
  :found(word_count, points) = outcome else return true
  level.briefest <= word_count <= level.budget and points == fair_points(level, has_tip, word_count)
}

pub proof fn fewer_words_earn_more(level: Level, has_tip: Bool, shorter: Outcome, longer: Outcome) {
  require is_fair(level, has_tip, shorter), is_fair(level, has_tip, longer)
  claim if shorter is :found(fewer, _) and longer is :found(more, _) and fewer < more {
    shorter.points() > longer.points()
  }
}

// Why the messenger won't take a description.
pub type Objection = over_budget | nobody_fits | friend_doesnt_fit | others_fit(Size)

pub type Round {
  pub readonly puzzle: Puzzle,
  pub readonly has_tip: Bool,
  pub readonly line: Text,
  pub readonly said: List<Word>,
  pub readonly waving: List<Bool>,
  pub readonly outcome: Outcome?,
}
  // The description is the known words in the line, until giving up replaces it with the answer.
  claim @said == if @outcome == :gave_up { @puzzle.answer } else { words_in(@line.char_list()) }
  // The people who wave are exactly those who fit the description.
  claim @waving.size == @puzzle.everyone.size
  claim every at, person in @puzzle.everyone {
    @waving[at] == fits(@puzzle.everyone, person, @said)
  }
  // A win takes a description of the friend alone, within the budget, and each word is paid for.
  claim if @outcome is some(:found(word_count, points)) {
    singles_out(@puzzle.everyone, @puzzle.friend, @said)
      and word_count == @said.size <= @puzzle.level.budget
      and points == min(purse(@puzzle.level, @has_tip) - word_price * word_count, best_points)
  }
  claim if @outcome is some(ended) { is_fair(@puzzle.level, @has_tip, ended) }
  // Finding the friend is always better than giving up, and never earns more than 100.
  claim if @outcome is some(:found(_, points)) { 0 < points <= 100 }

// The star says "It can't be said any more briefly", and is given exactly when that's so.
pub proof fn star_is_earned(played: Round, ended: Outcome) {
  require played.outcome == ended
  claim ended.is_briefest(played.puzzle.level)
    == (ended is :found(..)
      and meaning.takes_words(played.puzzle.everyone, played.puzzle.friend, played.said.size))

  // Only a star earns 100. That needs a tip to be less than a word's price.
  claim ended.is_briefest(played.puzzle.level) == (ended.points() == 100)
}

// Whether the typed line has few enough known words, and they fit the friend and nobody else.
pub spec fn is_winning(played: Round) -> Bool {
  said = words_in(played.line.char_list())
  singles_out(played.puzzle.everyone, played.puzzle.friend, said)
    and said.size <= played.puzzle.level.budget
}

spec fn is_same_deal(before: Round, after: Round) -> Bool {
  after.puzzle == before.puzzle and after.has_tip == before.has_tip
}

// The next four say what each of the player's moves does. Game and App claim them too.
pub spec fn is_fresh(played: Round) -> Bool { played.outcome is none and played.line == "" }

pub spec fn is_described(before: Round, line: Str, after: Round) -> Bool {
  if before.outcome is not none { return after == before }
  is_same_deal(before, after) and after.line == line and after.outcome is none
}

pub spec fn is_sent(before: Round, after: Round) -> Bool {
  if before.outcome is not none or not is_winning(before) { return after == before }
  is_same_deal(before, after) and after.line == before.line and after.outcome is some(:found(..))
}

pub spec fn is_given_up(before: Round, after: Round) -> Bool {
  if before.outcome is not none { return after == before }
  is_same_deal(before, after) and after.outcome == :gave_up
}

// Following the advice costs nothing. The answer follows it, and a line in which the messenger
// hears the answer earns 100 points and the star.
pub proof fn advice_earns_100(before: Round, after: Round) {
  spec dealt = before.puzzle

  require before.outcome is none, words_in(before.line.char_list()) == dealt.answer
  require is_sent(before, after)

  claim meaning.reach(dealt.answer) <= dealt.level.reach
  claim after.outcome is some(ended) and ended.points() == 100 and ended.is_briefest(dealt.level)
}

// A win earns just what was on offer for that description.
pub proof fn offer_is_paid(before: Round, after: Round) {
  require before.outcome is none, is_winning(before), is_sent(before, after)

  claim after.outcome is some(ended) and before.points_on_offer() == ended.points()
}

pub fn Round.new(take dealt: Puzzle, has_tip: Bool) -> Round {
  claim is_fresh(result) and result.said.is_empty() and result.puzzle == old dealt
  claim result.has_tip == has_tip

  waving = crowd.wavers(dealt.everyone, [])
  Round { puzzle: dealt, has_tip, line: "", said: [], waving, outcome: none }
}

// Replaces the description, unless the round is over.
pub fn Round.describe(edit self, line: Str) {
  claim is_described(old self, line, self)

  if @outcome is not none { return }
  @line = line
  @said = words.hear(line)
  @waving = crowd.wavers(@puzzle.everyone, @said)
}

pub fn Round.objection(self) -> Objection? {
  claim (result is none)
    == (singles_out(@puzzle.everyone, @puzzle.friend, @said) and @said.size <= @puzzle.level.budget)

  // The reason that's given is true.
  claim match result {
    none => true
    some(:over_budget) => @said.size > @puzzle.level.budget
    some(:nobody_fits) => not @waving.has(true)
    some(:friend_doesnt_fit) => @waving.has(true) and not @waving[@puzzle.friend]
    some(:others_fit(others)) => @waving[@puzzle.friend] and others == @waving.count_of(true) - 1
  }

  if @said.size > @puzzle.level.budget { return :over_budget }
  if crowd.only_friend_waves(@puzzle.everyone, @puzzle.friend, @said) { return none }

  count = @waving.count(is_waving => is_waving)
  if count == 0 { return :nobody_fits }
  if @waving[@puzzle.friend] { :others_fit(count - 1) } else { :friend_doesnt_fit }
}

pub fn Round.left_in_purse(self) -> Int { purse(@puzzle.level, @has_tip) - word_price * @said.size }

// What this description earns if it finds the friend, which even a tip can't take over
// `best_points`. Nothing is offered for one that has too few words to find them, or too many.
pub fn Round.points_on_offer(self) -> Int? {
  spec level = @puzzle.level
  claim (result is not none) == (level.briefest <= @said.size <= level.budget)
  claim if result is some(points) { points == fair_points(level, @has_tip, @said.size) }

  if @said.size < @puzzle.level.briefest or @said.size > @puzzle.level.budget { return none }
  min(@left_in_purse(), best_points)
}

// Ends the round if the messenger takes the description. Otherwise nothing changes.
pub fn Round.send(edit self) {
  claim is_sent(old self, self)

  if @outcome is none and @objection() is none and @points_on_offer() is some(points) {
    @outcome = :found(@said.size, points)
  }
}

// Ends the round for no points, and shows the answer at work.
pub fn Round.give_up(edit self) {
  claim is_given_up(old self, self)

  if @outcome is not none { return }
  @said = @puzzle.answer
  @waving = crowd.wavers(@puzzle.everyone, @said)
  @outcome = :gave_up
}
