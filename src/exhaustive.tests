// Tries every description, as a check on the search. It takes only the lists of words from the
// game, and works out for itself whom they fit. crowd.tests compares that with who really waves.
import ./costume { Trait }
import ./crowd { Reveler }
import ./words { Link, Word }

// All that matters about some words when more are put in front of them. Each group has a bit for
// each reveler. `clause` and `reach` are about the words before the first "and", `denial` is about
// those with a "not" in front, and `later` is about the rest.
data Reading { clause: u64, denial: u64, later: u64, reach: Int }

type Reader { size: Int, wearers: Map<Word, u64>, neighbors: Map<Word, List<u64>> }

fn Reader.new(everyone: [Reveler]) -> Reader {
  Reader {
    size: everyone.size,
    wearers: Map.of(
      costume.traits,
      worn => (Word.trait(worn), bits(everyone.map(person => wears(person, worn)))),
    ),
    neighbors: Map.of(
      Link.all,
      link => (
        Word.link(link),
        everyone.map(other => bits(everyone.map(person => is_next_to(person, link, other)))),
      ),
    ),
  }
}

fn wears(person: Reveler, worn: Trait) -> Bool {
  looks = person.costume
  [Trait.height(looks.height), :hat(looks.hat), :mask(looks.mask), :role(looks.role)].has(worn)
}

fn is_next_to(person: Reveler, link: Link, other: Reveler) -> Bool {
  if (person.row - other.row).abs() + (person.column - other.column).abs() != 1 { return false }
  match link {
    :beside => person.row == other.row
    :left => person.column < other.column
    :right => person.column > other.column
    :above => person.row < other.row
    :below => person.row > other.row
  }
}

fn bits(flags: [Bool]) -> u64 {
  var group: u64 = 0
  for at, is_member in flags {
    if is_member { group |= u64(1) << at }
  }

  group
}

fn Reader.no_words(self) -> Reading {
  all = (u64(1) << @size) - 1
  Reading { clause: all, denial: all, later: all, reach: 0 }
}

fn Reader.put_in_front(self, word: Word, rest: Reading) -> Reading {
  match word {
    :trait(_) => Reading {
      ..rest,
      clause: rest.clause & @wearers[word],
      denial: rest.clause & ~@wearers[word],
    }
    :link(_) => {
      var clause: u64 = 0
      for at, near in @neighbors[word] {
        if ((rest.clause >> at) & 1) == 1 { clause |= near }
      }

      Reading {
        clause,
        denial: @no_words().clause ^ clause,
        later: rest.later,
        reach: rest.reach + 1,
      }
    }
    :also => Reading { ..@no_words(), later: rest.clause & rest.later }
    :deny => Reading { ..rest, clause: rest.denial, denial: rest.clause }
  }
}

pub fn who_fits(everyone: [Reveler], said: [Word]) -> List<Bool> {
  reader = Reader.new(everyone)
  var reading = reader.no_words()
  for word in reverse said { reading = reader.put_in_front(word, reading) }
  List.filled_by(everyone.size, at => (((reading.clause & reading.later) >> at) & 1) == 1)
}

// Returns the fewest words at which each reveler waves alone, within these limits.
pub fn fewest_words(everyone: [Reveler], max_words: Size, max_reach: Size) -> List<Size?> {
  reader = Reader.new(everyone)
  var fewest = Map<u64, Size>(), readings = Set.of([reader.no_words()])
  for length in 0..=max_words {
    for reading in readings.keys() {
      _ = fewest.get_or_insert(reading.clause & reading.later, length)
      if length == max_words { continue }
      for word in words.vocabulary {
        longer = reader.put_in_front(word, reading)
        if longer.reach <= max_reach { readings.add(longer) }
      }
    }
  }

  List.filled_by(everyone.size, at => fewest.get(u64(1) << at))
}
