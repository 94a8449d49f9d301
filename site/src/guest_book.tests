import ./challenges { Challenges }
import ./hotels { Hotel }
import ./ledger { Ledger }
import ./season { Season }
import ./sentence { Melt, from_source }
import ./weather { Forecast }

// Day 2 is 1 March.
fn day(number: Int) -> Date {
  Date.of(2027, 2, 27)?.plus_days(number) else panic("it's a date")
}

type Ending = open | short | long

table melts_for(ending: Ending) -> List<Melt> {
  :open  => [:letter(0, 0)]
  :short => [:letter(0, 0), :letter(1, 0)]
  :long  => [:letter(1, 0), :letter(1, 1), :letter(0, 0)]
}

fn stay_with(
  ending: Ending,
  date: Date?,
  searched: Ending = :long,
  best: Ending = :open,
  friend: Ending? = none,
) -> Stay {
  opening = Season.open(from_source("SHE SPLAYS"), Forecast("--L")) catch _ { panic("it reads") }
  hotel = Hotel { name: "Inn", search_season: opening.after(melts_for(searched)), date }
  var ledger = Ledger {}, challenges = Challenges()
  for played in [best, ending] { ledger.note(hotel.venue(), opening.after(melts_for(played))) }
  if friend is some(theirs) {
    challenges.note(hotel.venue(), opening.after(melts_for(theirs)))
  }

  Stay(hotel, ledger, challenges)
}

test "gold goes by the record at that melt, even the player's own, and outlasts a longer one" {
  var book = GuestBook()
  book.note_melt(stay_with(:short, day(0), searched: :short, best: :long), day(0))
  book.note_melt(stay_with(:long, day(1), searched: :short), day(1))
  book.note_melt(stay_with(:short, day(2), searched: :short), day(2))
  book.note_melt(stay_with(:short, day(2), searched: :long), day(2))
  expect [0, 1, 2].map(number => book.stamp(day(number))) == [:plain, :gold, :gold]
}

test "gold takes a season as long as a friend's record, and outlasts one that comes later" {
  var book = GuestBook()
  book.note_melt(stay_with(:short, day(0), searched: :short, friend: :long), day(0))
  book.note_melt(stay_with(:long, day(1), searched: :short, friend: :long), day(1))
  book.note_melt(stay_with(:short, day(2), searched: :short), day(2))
  book.note_melt(stay_with(:short, day(2), searched: :short, friend: :long), day(2))
  expect [0, 1, 2].map(number => book.stamp(day(number))) == [:plain, :gold, :gold]
}

type Near = u8 where it < 4
type Event = help(hotel: Near) | melt(hotel: Near?, Ending, today: Near)

fn closes(event: Event, date: Int, endings: [Ending]) -> Bool {
  event is :melt(some(hotel), ending, today)
    and hotel == date
    and today == date
    and endings.has(ending)
}

// The dates come in any order, so the clock often goes back.
test "the stamps agree with the rules, read over the whole history of play" (events: List<Event>) {
  var book = GuestBook()
  for event in events {
    match event {
      :help(hotel) => book.note_help(day(hotel))
      :melt(hotel, ending, today) =>
        book.note_melt(stay_with(ending, hotel.map(it => day(it))), day(today))
    }

    book = json.decode<GuestBook>(json.encode(book))
  }

  for date in 0..4 {
    unaided =
      events[..events.find_where(it => it is :help(hotel) and hotel == date) else events.size]
    expect (book.stamp(day(date)) is not none)
      == events.any(it => closes(it, date, [:short, :long]))
    expect (book.stamp(day(date)) == :gold) == unaided.any(it => closes(it, date, [:long]))
  }
}

test "a streak ends today or yesterday, and runs over the end of a month" {
  var book = GuestBook()
  for number in [0, 1, 2, 5, 7] { book.note_melt(stay_with(:short, day(number)), day(number)) }
  book.note_help(day(3))
  expect List.filled_by(11, i => book.streak(day(i - 1))) == [0, 1, 2, 3, 3, 0, 1, 1, 1, 1, 0]
}
