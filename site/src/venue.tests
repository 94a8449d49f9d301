import ./hotels
import ./samples { first_of_march, hotel_under }

test "a hotel's key is its date or its sentence, and reads back as it was written" {
  (venue, text) = each(
    (hotels.venue_on(first_of_march), "2027-03-01"),
    (
      hotel_under("The sparks are streaming from the hearths.").venue(),
      "THE SPARKS ARE STREAMING FROM THE HEARTHS",
    ),
  )
  expect venue.key().text() == text and Key.read(text) == venue.key()
}

test "only the key of a sentence that can be played, and isn't one of the seven, is carved" {
  expect hotels.carved_venue(Key.read("SHE SPLAYS")) == hotel_under("she splays").venue()
  text = each("2027-03-01", "2027-02-29", "FOUR COLD BEASTS FEAST THERE", "SHE SPLAY", "GO", "")
  expect hotels.carved_venue(Key.read(text)) is none
}
