// The words that the hotel knows, and the roles that each can play in a sentence.
//
// The long lists are in words/. An irregular plural or past follows a slash, as in MOUSE/MICE.
import ./inflection { is_vowel, with_ed, with_ing, with_s }
import ./sentence { Letter, spell }

// A mass noun, such as SNOW, is singular but needs no determiner.
pub type Number = singular | plural | mass

// The nouns that a determiner goes with: A takes one, THIS one or a mass, and THESE several.
pub type Amount = one | one_or_mass | several | any_amount

// SING is the base, SINGS the third and SANG the past. The rest are forms that only BE has.
pub type Form = base | third | past | be | am | are | was | were

// What follows a verb. A predicate follows BE, and is a noun, an adjective or a place.
pub type Complement = nothing | object | quality | predicate

pub type Role =
  | determiner(Amount)
  | adjective  // This is its role after a verb, as in SHE IS COLD.
  | modifier   // A word before a noun, which is an adjective or a noun such as ICE in ICE HOTEL.
  | noun(Number)
  | subject_pronoun(Person)
  | object_pronoun
  | verb(Form, Complement)
  | modal
  | adverb
  | early_adverb  // One that can come before the verb, such as NEVER.
  | place_adverb
  | negation
  | interjection
  | preposition
  | coordinator  // AND or BUT, after which a second verb can share the subject.
  | subordinator
  | pairing  // AND between two nouns.

// These are I, SHE and WE. A verb treats YOU as it does WE.
pub type Person = first | third | plural

type Lexicon = Map<Text, List<Role>>

const count_nouns: Str = embed "words/count_nouns.txt"
const mass_nouns: Str = embed "words/mass_nouns.txt"
const adjectives: Str = embed "words/adjectives.txt"
const adverbs: Str = embed "words/adverbs.txt"
const intransitive_verbs: Str = embed "words/intransitive_verbs.txt"
const transitive_verbs: Str = embed "words/transitive_verbs.txt"
const either_verbs: Str = embed "words/either_verbs.txt"
const linking_verbs = "BECOME/BECAME FEEL/FELT GET/GOT GROW/GREW LOOK REMAIN SEEM SOUND STAY TURN"

const uninflected: List<(Role, Str)> = [
  (:adjective, adjectives),
  (:adverb, adverbs),
  (:determiner(:one), "A AN ANOTHER EACH EVERY ONE"),
  (:determiner(:one_or_mass), "THAT THIS"),
  (:determiner(:several), "ALL BOTH FEW MANY THESE THOSE"),
  (:determiner(:several), "TWO THREE FOUR FIVE SIX SEVEN EIGHT NINE TEN FORTY"),
  (:determiner(:any_amount), "ANY HER HIS ITS MY NO OUR SOME THE THEIR THY YOUR"),
  (:modifier, "EVENING GLASS ICE MORNING NIGHT PAPER RIVER SEA SNOW SPRING STONE SUMMER WINTER"),
  (:subject_pronoun(:first), "I"),
  (:subject_pronoun(:third), "HE SHE IT THAT THIS EVERYONE NOBODY NOTHING SOMEONE SOMETHING WHAT"),
  (:subject_pronoun(:plural), "WE YOU THEY THESE THOSE ALL BOTH FEW MANY NONE SOME"),
  (:object_pronoun, "ME YOU THEE HIM HER IT US THEM THAT THIS THESE THOSE ALL BOTH MANY NONE SOME"),
  (:object_pronoun, "EVERYONE NOBODY NOTHING SOMEONE SOMETHING HERS OURS THEIRS YOURS WHAT"),
  (:verb(:base, :object), "DO HAVE"),
  (:verb(:third, :object), "DOES HAS HATH"),
  (:verb(:past, :object), "DID HAD"),
  (:modal, "CAN CANNOT COULD DID MAY MIGHT MUST SHALL SHOULD WILL WOULD"),
  (:early_adverb, "ALMOST ALSO ALWAYS BARELY CLEARLY DEARLY EVEN EVER GENTLY GLADLY JUST NEARLY"),
  (:early_adverb, "NEVER NOW OFTEN ONCE ONLY QUIETLY RARELY REALLY SLOWLY SOFTLY SOON STILL THEN"),
  (:place_adverb, "ALONE AWAY BACK DOWN HERE HOME INSIDE NEARBY OUT OUTSIDE OVER THERE UP"),
  (:negation, "NOT"),
  (:interjection, "AH ALAS HA HI HO LO O OH OW"),
  (:preposition, "ABOUT ABOVE ACROSS AFTER AGAINST ALONG AMID AMONG AROUND AT BEFORE BEHIND BELOW"),
  (:preposition, "BENEATH BESIDE BEYOND BY DOWN ERE FOR FROM IN INSIDE INTO LIKE NEAR OF OFF ON"),
  (:preposition, "ONTO OVER PAST THROUGH TILL TO TOWARD UNDER UNTIL UP UPON WITH WITHIN WITHOUT"),
  (:pairing, "AND"),
  (:coordinator, "AND BUT OR YET"),
  (:subordinator, "AFTER AS BECAUSE BEFORE IF SINCE SO THOUGH TILL UNLESS UNTIL WHEN WHERE WHILE"),
]

const forms_of_be: List<(Form, Str)> = [
  (:be, "BE"), (:am, "AM"), (:third, "IS"), (:are, "ARE"), (:was, "WAS"), (:were, "WERE"),
]

const lexicon = build_lexicon()

pub const word_count = lexicon.size

// A word that the hotel doesn't know has no roles.
pub fn roles(word: [Letter]) -> [Role] { lexicon.get(spell(word)) else [] }

pub fn is_known(word: [Letter]) -> Bool { not roles(word).is_empty() }

// This goes by sound, so it's AN HOUR but A EWE.
pub fn takes_an(word: [Letter]) -> Bool {
  spelling = spell(word)
  if ["HEIR", "HONEST", "HOUR"].any(start => spelling.starts_with(start)) { return true }
  if ["EWE", "ONE", "USE"].any(start => spelling.starts_with(start)) { return false }
  word.first() is some(letter) and is_vowel(letter)
}

fn build_lexicon() -> Lexicon {
  var words = Lexicon()
  for (role, list) in uninflected {
    for spelling in list.words() { add(edit words, spelling, role) }
  }

  for entry in count_nouns.words() { add_noun(edit words, entry) }
  for spelling in mass_nouns.words() { add(edit words, spelling, :noun(:mass)) }
  add_verbs(edit words, "{intransitive_verbs} {either_verbs}", :nothing)
  add_verbs(edit words, "{transitive_verbs} {either_verbs}", :object)
  add_verbs(edit words, linking_verbs, :quality)
  for (form, spelling) in forms_of_be { add(edit words, spelling, :verb(form, :predicate)) }
  words
}

fn add_noun(edit words: Lexicon, entry: Str) {
  (stem, plural) = entry.cut('/')
  add(edit words, stem, :noun(:singular))
  add(edit words, plural else with_s(stem), :noun(:plural))
}

fn add_verbs(edit words: Lexicon, list: Str, complement: Complement) {
  for entry in list.words() {
    (stem, past) = entry.cut('/')
    add(edit words, stem, :verb(:base, complement))
    add(edit words, with_s(stem), :verb(:third, complement))
    add(edit words, past else with_ed(stem), :verb(:past, complement))

    // Participles serve as adjectives, as in THE SINGING BIRD and THE PAINTED DOOR.
    if complement == :nothing { add(edit words, with_ing(stem), :adjective) }
    if complement == :object and past is none { add(edit words, with_ed(stem), :adjective) }
  }
}

fn add(edit words: Lexicon, spelling: Str, role: Role) {
  edit known = words.get_or_insert(spelling, [])
  if known.has(role) { return }
  known.push(role)
  if role == :adjective { add(edit words, spelling, :modifier) }
}
