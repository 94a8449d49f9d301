// Saved melts are played again by the newest rules, so a release that lost a word could cut a
// player's season short for good. words.txt has the words as they were released, and may only grow.
// Each of its headings gives the article and the roles of the words under it.
import ../judge { is_wrong_article }
import ../sentence { Word, from_source, spell }
import ../vocabulary { Role, roles }

const listing: Str = embed "words.txt"

pub data Promise { article: Word, role_names: List<Text> }

pub fn promises() -> Map<Word, Promise> {
  var words = Map<Word, Promise>()
  for group in listing.trim_prefix("# ").split_text("\n# ") {
    (heading, some(spellings)) = group.cut('\n') else panic("a heading has words under it")
    (article, some(names)) = heading.cut_text(": ") else panic("a heading has roles")
    promise = Promise {
      article: from_source(article)[0],
      role_names: names.split_text(" + ").map(name => "{name}"),
    }

    for word in from_source(spellings) { words[word] = promise }
  }

  words
}

// Leaves out any role that the word has gained since.
pub fn Promise.kept_roles(self, word: Word) -> List<Role> {
  roles(word).filter(role => @role_names.has("{role}"))
}

test "no released word loses a role, or the article that it takes" {
  released = promises()
  expect released.size >= 5529

  var losers = List<Text>()
  for word, promise in released {
    has_every_role = promise.kept_roles(word).size == promise.role_names.size
    if not has_every_role or is_wrong_article(promise.article, word) { losers.push(spell(word)) }
  }

  expect losers == []
}
