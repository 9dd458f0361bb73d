import ./doubles { has_double }
import ./exhaustive { fewest_words }
import ./helpers { all_within_a_step, reach_of }

fn dealt(level: Level, seed: Int) -> Puzzle {
  var rng = random.new(seed)
  deal(level, edit rng)
}

test "every level deals a full crowd that its answer solves" {
  level = each(Level.all)
  made = dealt(level, each(0..5))
  expect made.everyone.size == level.rows * level.columns
  expect Set.of(made.everyone.map(person => (person.row, person.column))).size == made.everyone.size
  expect made.answer.size == level.briefest and level.briefest + 2 <= level.budget

  waving = crowd.wavers(made.everyone, made.answer)
  expect waving[made.friend] and waving.count(is_waving => is_waving) == 1
}

test "in the last four crowds, saying all about the friend and their neighbors isn't enough" {
  made = dealt(each(Level.all.last_items(4)), each(0..5))
  waving = crowd.wavers(made.everyone, all_within_a_step(made.everyone, made.friend))
  expect waving[made.friend] and waving.count(is_waving => is_waving) > 1
}

test "the largest wardrobe has each of the 72 costumes once" (seed: u32) {
  var rng = random.new(seed)
  costumes = wardrobe(costume.costume_count, edit rng)
  expect costumes.size == 72 and Set.of(costumes).size == 72
}

test "echoing the friend's surroundings gives them a double, anywhere but in a corner" (seed: u32) {
  var rng = random.new(seed)
  for friend in 0..32 {
    var everyone = random_crowd(:midnight, edit rng)
    echo_surroundings(edit everyone, :midnight, friend, edit rng)
    expect has_double(everyone, friend, 1) == (friend is not 0 | 7 | 24 | 31)
  }
}

test "the seed decides the crowd" {
  expect dealt(:opera, 1).everyone == dealt(:opera, 1).everyone
  expect dealt(:opera, 1).everyone != dealt(:opera, 2).everyone
}

// The fewest words that single out the friend, however far they lead.
fn least_words(made: Puzzle) -> Size? {
  fewest_words(made.everyone, made.level.briefest, made.level.briefest)[made.friend]
}

test "no description of a dealt friend is briefer than the level says" {
  set_time_limit(120s)
  made = dealt(each(Level.all), each(0..3))
  expect least_words(made) == made.level.briefest
}

test "no three words of any kind single out the friend in carnival 7's sixth crowd" {
  var rng = random.stream(7, Int(Level.opera))
  expect least_words(deal(:opera, edit rng)) == 4
}

// Whether the answer leads just as far as the level advises, and wins in the briefest count.
fn advice_wins(made: Puzzle) -> Bool {
  crowd.only_friend_waves(made.everyone, made.friend, made.answer)
    and made.answer.size == made.level.briefest
    and reach_of(made.answer) == made.level.reach
}

test "every crowd's answer follows its advice, in the briefest count" (level: Level, seed: u32) {
  expect advice_wins(dealt(level, seed))
}

test "the ninth crowd of carnivals 22, 23, 26 and 43 needs no third neighbor" {
  var rng = random.stream(each(22, 23, 26, 43), Int(Level.mirrors))
  expect advice_wins(deal(:mirrors, edit rng))
}
