// A season, written so that it can travel in a link.
//
// The code has the melts and not the score, since a friend's season can become the record. Each
// melt takes two letters, and a checksum follows them. Links outlive releases, so a code that has
// been written must always read the same.
import crc
import time { Date }
import ./hotels { most_letters }
import ./ledger { name_of }
import ./season { Season, replay_is_exact }
import ./sentence { Melt, letter_count }

const checksum_size = 8

// A text message leaves letters alone, where it might cut a link at punctuation.
type Digit = Int where 0 <= it < 52

fn symbol(digit: Digit) -> u8 {
  u8(if digit < 26 { 'a' + digit } else { 'A' + digit - 26 })
}

fn digit_of(byte: u8) -> Digit? {
  match byte {
    'a'..='z' => Int(byte) - 'a'
    'A'..='Z' => Int(byte) - 'A' + 26
    else => none
  }
}

// The first digit is the word's place. The second counts its letters from 1, with 0 for all of it.
fn write_melts(melts: [Melt]) -> Text {
  var text = ""
  for melt in melts {
    text.push(symbol(melt.word_index()))
    text.push(symbol(if melt is :letter(_, at) { at + 1 } else { 0 }))
  }

  text
}

fn read_melts(text: [u8]) -> List<Melt>? {
  var melts = List<Melt>()
  for i in 0..text.size / 2 {
    (word, letter) = (try digit_of(text[2 * i]), try digit_of(text[2 * i + 1]))
    melts.push(if letter == 0 { :word(word) } else { :letter(word, letter - 1) })
  }

  melts
}

// Without this, a link that was cut short would give a lower score, and the same melts could be
// shown at another hotel that happens to allow them.
fn checksum(hotel_name: Str, melts: [u8]) -> Text {
  Int(crc.crc32(crc.crc32(0, hotel_name), melts)).hex(checksum_size)
}

pub fn write(season: Season, date: Date?) -> Text {
  require letter_count(season.lines[0]) <= most_letters

  melts = write_melts(season.melts)
  melts + checksum(name_of(season, date: date), melts)
}

// The season that this code was written for, if that was at this hotel.
pub fn read(code: Str, opening: Season, date: Date?) -> Season? {
  require letter_count(opening.lines[0]) <= most_letters

  if code.size < checksum_size { return none }
  season = opening.after(try read_melts(code.bytes[..code.size - checksum_size]))
  if write(season, date) == code { season } else { none }
}
