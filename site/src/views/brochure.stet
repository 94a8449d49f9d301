// The list of hotels to choose from.
import icons { Icon }
import widgets/tabs
import ../game
import ../hotels { Hotel }
import ../poem { in_sentence_case }
import ../saves
import ../season { Season }
import ../venue { Venue }
import ./keepsake { Keepsake }
import ./leaflet { Leaflet }
import ./months { Months }

table Part   | label: Str {
  list       | "All hotels"
  guest_book | "Guest book"
}

pub view Brochure(on.close) {
  var part = Part.list

  fn choose(take hotel: Hotel) {
    game.visit(hotel)
    on.close()
  }

  <Leaflet title="Choose a hotel" on.close={on.close()}>
    <tabs.Tabs
      id="hotels"
      aria-label="Hotels to choose from"
      items={Part.all}
      selected={@part}
      on.select={@part = value}
    >
      view label(choice) { {choice.label} }
    </tabs.Tabs>
    <tabs.Panel id="hotels">
      match @part {
        :list => <Listings on.choose={choose(value)}/>
        :guest_book => <Months on.choose={choose(hotels.for_date(value))}/>
      }
    </tabs.Panel>
  </Leaflet>
}

view Listings(on.choose: Hotel) {
  <ul class="brochure">
    for hotel in game.built_in key hotel.name {
      venue = hotel.venue()
      best = saves.ledger.best(venue)
      <Listing name={hotel.name} venue={venue} best={best} on.choose={on.choose(hotel)}>
        <Score best={best.day()} record={hotel.record(best, saves.challenges.friend(venue)).day()}/>
      </Listing>
    }
    for i, venue in carved_venues() key i {
      best = saves.ledger.best(venue)
      <Listing
        name={hotels.own_name}
        venue={venue}
        best={best}
        on.choose={on.choose(hotels.carvers_inn(venue.opening))}
      >
        if best.day() > 1 { <span class="score">"Best: {best.day()} days"</span> }
      </Listing>
    }
  </ul>
}

// The carved hotels that the player has played or been challenged at, each once.
fn carved_venues() -> List<Venue> {
  var venues = List<Venue>()
  for key in Set.of(saves.ledger.keys() + saves.challenges.keys()) {
    venues.push(hotels.carved_venue(key) else continue)
  }

  venues
}

view Listing(name: Str, venue: Venue, best: Season, children: view(), on.choose) {
  <li>
    <button class="plain" aria-current={venue == game.venue} on.click={on.choose()}>
      <span><b>{name}</b><i>{in_sentence_case(venue.opening.sentence())}</i></span>
      children()
    </button>
    if best.day() > 1 { <Keepsake name={name} best={best}/> }
  </li>
}

view Score(best: Int, record: Int) {
  <span class="score" class.matched={best >= record}>
    if best >= record { <Icon name={icons.trophy}/> }
    if best > 1 { "{best} of {record} days" } else { "Record: {record} days" }
  </span>
}
