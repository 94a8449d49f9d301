// Puts a sentence's fault into words.
import ./grammar { Reading, Step }
import ./judge { Fault, is_wrong_article, ways_to_read }
import ./sentence { Word, name_word, spell }
import ./vocabulary { Person, roles, takes_an }

pub fn explain(fault: Fault, sentence: [Word]) -> Text {
  require if fault.word_index() is some(at) { at < sentence.size }

  // A refusal names the unknown word, or the place where the grammar failed.
  claim if fault is :unknown(at) { result.starts_with("{spell(sentence[at])} isn’t a word") }
  claim if fault is :misplaced(at, _) {
    result.starts_with("The grammar fails at {name_word(sentence, at)}:")
  }

  claim if fault is :unfinished(_) and sentence.size > 0 {
    result.starts_with("The grammar fails at the end:")
  }

  match fault {
    :unknown(at) => "{spell(sentence[at])} isn’t a word that the hotel knows."
    :misplaced(at, readings) => "The grammar fails at {name_word(sentence, at)}: {reason(sentence[..at], readings, sentence[at])}.{lost_verb(sentence, at)}"
    :unfinished(_) if sentence.is_empty() => "There has to be something over the door."
    :unfinished(readings) => "The grammar fails at the end: {need(sentence, readings)}.{lost_verb(sentence, sentence.size)}"
  }
}

// Why `word` can't follow `earlier`. A near miss gets a more exact reason than what was needed.
fn reason(earlier: [Word], readings: [Reading], word: Word) -> Text {
  could_follow = roles(word).any(role => readings.any(it => it.follow(role) is not none))
  if could_follow and earlier.last() is some(article) and is_wrong_article(article, word) {
    return if takes_an(word) { "it takes AN, not A" } else { "it takes A, not AN" }
  }

  is_verb = roles(word).any(role => role is :verb(_, _))
  is_noun = roles(word).any(role => role is :noun(_))
  for reading in readings {
    match reading.step {
      :start if is_verb and not is_noun => return "it has no subject"
      :after_subject | :after_modal | :verb | :after_coordinator if is_verb =>
        return disagreement(reading)
      :noun(_, some(_)) if is_noun => return "it doesn’t go with {last_determiner(earlier)}"
      :start | :phrase(_) | :noun(_, none) | :predicate if is_noun =>
        return "it needs a word such as THE before it"
      else => continue
    }
  }

  need(earlier, readings)
}

// A verb that doesn't agree may pass as a noun, so that the grammar fails only after it. This is
// the remark to add for a fault at this word, or at the end.
fn lost_verb(sentence: [Word], at: Size) -> Text {
  if at == 0 { return "" }
  before = ways_to_read(sentence[..at - 1])
  if not as_verb(before, sentence[at - 1]).is_empty() { return "" }

  with_any_subject = before
    .filter(it => it.subject is not none)
    .flat_map(it => Person.all.map(person => Reading { ..it, subject: person }))
  would_get_past = as_verb(with_any_subject, sentence[at - 1]).any(reading => {
    next = sentence.get(at) else return reading.is_complete()
    roles(next).any(role => reading.follow(role) is not none)
  })

  if not would_get_past { return "" }
  " {name_word(sentence, at - 1)}, as a verb, doesn’t agree with its subject."
}

fn as_verb(readings: [Reading], word: Word) -> List<Reading> {
  roles(word)
    .filter(role => role is :verb(_, _))
    .flat_map(role => readings.filter_map(it => it.follow(role)))
}

fn disagreement(reading: Reading) -> Str {
  if reading.subject is none {
    "the verb has to be in its plain form"
  } else {
    "it doesn’t agree with its subject"
  }
}

fn last_determiner(words: [Word]) -> Text {
  found: read Word? = words.last_where(word => roles(word).any(role => role is :determiner(_)))
  spell(found else panic("a reading had a determiner, so a word did"))
}

fn need(earlier: [Word], readings: [Reading]) -> Text {
  last = earlier.last() else return "a sentence can’t start with it"
  var wants = List<Str>()
  for reading in readings {
    if not wants.has(wanted(reading.step)) { wants.push(wanted(reading.step)) }
  }

  "{spell(last)} needs {wants.join(" or ")} after it"
}

table wanted(step: Step) -> Str {
  :start or :after_coordinator            => "a subject or a verb"
  :phrase(:subject)                       => "a subject"
  :phrase(:object)                        => "an object"
  :phrase(_) or :noun(_, _)               => "a noun"
  :after_subject or :after_modal or :verb => "a verb"
  :quality                                => "an adjective"
  :predicate                              => "a description"
  :after_object or :after_clause          => "a joining word"
}
