// Whatever read properly at a release has to read properly for ever.
import ../grammar
import ../hotels
import ../judge { find_fault }
import ../sentence { Melt, Sentence, Word, melted, written }
import ../vocabulary { Role }
import ./shapes
import ./words { promises }

// A way through the released grammar, and all the ways that today's has for the same roles.
data Pair { released: shapes.Reading, today: List<grammar.Reading> }

fn Pair.follow(self, role: Role) -> Pair? {
  Pair { released: try @released.follow(role), today: @today.filter_map(it => it.follow(role)) }
}

// There are only so many pairs, so this covers sentences of every length.
test "every shape of sentence that was released still reads properly" {
  var all_roles = Set<Role>()
  for word, promise in promises() {
    for role in promise.kept_roles(word) { all_roles.add(role) }
  }

  start = Pair { released: shapes.Reading(), today: [grammar.Reading {}] }
  var waiting: Deque<(Pair, List<Role>)> = Deque(), seen = Set.of([start])
  var lost = List<List<Role>>()
  waiting.push_back((start, []))
  while waiting.pop_front() is some((pair, shape)) {
    if pair.released.is_complete() and not pair.today.any(it => it.is_complete()) {
      lost.push(shape)
    }

    for role in all_roles {
      next = pair.follow(role) else continue
      if seen.add(next) { waiting.push_back((next, shape + [role])) }
    }
  }

  expect lost.first() == none
  expect seen.size >= 97
}

data Entry { article: Word, roles: List<Role> }

fn read_at_release(sentence: [Word], lexicon: Map<Word, Entry>) -> Bool {
  var readings: List<shapes.Reading> = [shapes.Reading()]
  for at, word in sentence {
    entry = lexicon.get(word) else return false
    if sentence[..at].last() is some(before)
        and before is ['A'] | ['A', 'N']
        and before != entry.article {
      return false
    }

    readings = readings.flat_map(reading => entry.roles.filter_map(role => reading.follow(role)))
  }

  readings.any(it => it.is_complete())
}

// This ignores the weather, which can only narrow what's reached.
test "every sentence that a built-in hotel could reach still reads properly" {
  set_time_limit(120s)
  var lexicon = Map<Word, Entry>()
  for word, promise in promises() {
    lexicon[word] = Entry { article: promise.article, roles: promise.kept_roles(word) }
  }

  var waiting = hotels.all().map(hotel => copy hotel.search_season.lines[0]), seen = Set<Sentence>()
  var lost = List<Text>()
  while waiting.pop() is some(sentence) {
    if find_fault(sentence) is not none { lost.push(written(sentence)) }
    for index, word in sentence {
      for melt in List.filled_by(word.size, at => Melt.letter(index, at)) + [Melt.word(index)] {
        next = melted(sentence, melt)
        if read_at_release(next, lexicon) and seen.add(next) { waiting.push(next) }
      }
    }
  }

  expect lost.first() == none
  expect seen.size >= 29_291
}
