// A season, written so that it can travel in a link.
//
// The code has the melts and not the score, since a friend's season can become the record. Each
// melt takes two letters, and a checksum follows them. Links outlive releases, so a code that has
// been written must always read the same.
import codec
import crc
import ./hotels { most_letters }
import ./season { Season, letters_run_out, replay_is_exact }
import ./sentence { Melt, letter_count, letters_in }
import ./venue { Venue }

const checksum_size = 8

// A text message leaves letters alone, where it might cut a link at punctuation.
type Digit = Int where 0 <= it < 52

fn symbol(digit: Digit) -> u8 {
  u8(if digit < 26 { 'a' + digit } else { 'A' + digit - 26 })
}

fn digit_of(byte: u8) -> Digit? {
  match byte {
    'a'..='z' => Int(byte) - 'a'
    'A'..='Z' => Int(byte) - 'A' + 26
    else => none
  }
}

// A melt's first digit is its word's place. The second counts that word's letters from 1, and is 0
// for the whole word.
fn melt_at(text: [u8], i: Size) -> Melt? {
  require 2 * i + 1 < text.size

  (word, letter) = (try digit_of(text[2 * i]), try digit_of(text[2 * i + 1]))
  if letter == 0 { :word(word) } else { :letter(word, letter - 1) }
}

fn write_melts(melts: [Melt]) -> Text {
  require melts.all(melt => is_within(melt, 44))
  claim result.size == 2 * melts.size
  claim every i, melt in melts { melt_at(result, i) == melt }

  var text = ""
  for melt in melts {
    text.push(symbol(melt.word_index()))
    text.push(symbol(if melt is :letter(_, at) { at + 1 } else { 0 }))
  }

  text
}

fn read_melts(text: [u8]) -> List<Melt>? {
  claim match result {
    some(melts) => melts.size == text.size / 2
      and every i, melt in melts { melt_at(text, i) == melt }
    none => any i in 0..text.size / 2 { melt_at(text, i) is none }
  }

  var melts = List<Melt>()
  for i in 0..text.size / 2 { melts.push(try melt_at(text, i)) }

  melts
}

fn is_within(melt: Melt, letters: Int) -> Bool {
  match melt {
    :letter(word, at) => word < letters and at < letters
    :word(word) => word < letters
  }
}

// A season from a sentence that fits over the door has few melts, and each has digits.
proof fn melts_are_few_and_small(season: Season) {
  require letters_in(season.lines[0]) <= 44
  claim season.melts.size <= 44
  claim every i, melt in season.melts { is_within(melt, 44) } by {
    letters_run_out(season, i)
    prove season.lines[i].size <= letters_in(season.lines[i])
  }

  letters_run_out(season, season.melts.size)
}

// Without this, a link that was cut short would give a lower score, and the same melts could be
// shown at another hotel that happens to allow them.
fn checksum(venue: Venue, melts: [u8]) -> Text {
  claim result.size == checksum_size

  var bytes = List<u8>()
  bytes.put_be32(crc.crc32(crc.crc32(0, venue.key().text()), melts))
  codec.hex(bytes)
}

spec fn is_code_for(code: [u8], venue: Venue, season: Season) -> Bool {
  end = 2 * season.melts.size
  code.size == end + checksum_size
    and every i, melt in season.melts { melt_at(code[..end], i) == melt }
    and code[end..] == checksum(venue, code[..end]).bytes
}

pub fn write(venue: Venue, season: Season) -> Text {
  require venue.hosts(season), letter_count(season.lines[0]) <= most_letters
  claim is_code_for(result, venue, season)
  claim result.size <= 2 * 44 + checksum_size

  proof melts_are_few_and_small(season)
  melts = write_melts(season.melts)
  melts + checksum(venue, melts)
}

// The season that this code was written for, if that was at this hotel.
pub fn read(code: Str, venue: Venue) -> Season? {
  claim if result is some(season) {
    season.continues(venue.opening) and is_code_for(code, venue, season)
  }

  // No season's code is turned away, and the friend gets the very season that was sent.
  claim every sent: Season {
    if sent.opens_like(venue.opening) and is_code_for(code, venue, sent) { result == sent }
  } by {
    if sent.opens_like(venue.opening) and is_code_for(code, venue, sent) {
      prove read_melts(code.bytes[..code.size - checksum_size]) == sent.melts
      replay_is_exact(venue.opening, sent)
    }
  }

  end = code.size - checksum_size
  if end < 0 or end % 2 != 0 { return none }
  (text, sum) = (code.bytes[..end], code.bytes[end..])
  if sum != checksum(venue, text).bytes { return none }
  melts = try read_melts(text)
  season = venue.opening.after(melts)
  if season.melts == melts { season } else { none }
}
