// The list of hotels to choose from.
import icons { Icon }
import ../game
import ../hotels { Hotel }
import ../poem { in_sentence_case }
import ./leaflet { Leaflet }

pub view Brochure(on.close) {
  <Leaflet title="Choose a hotel" on.close={on.close()}>
    <ul class="brochure">
      for hotel in game.built_in key hotel.name {
        <li>
          <Listing
            hotel={hotel}
            on.choose={
              game.visit(hotel)
              on.close()
            }
          />
        </li>
      }
    </ul>
  </Leaflet>
}

view Listing(hotel: Hotel, on.choose) {
  live best = game.best_at(hotel)
  live record = hotel.record.day()

  <button class="plain" aria-current={hotel.name == game.hotel.name} on.click={on.choose()}>
    <span><b>{hotel.name}</b><i>{in_sentence_case(hotel.record.lines[0])}</i></span>
    <span class="score" class.matched={@best >= @record}>
      if @best >= @record { <Icon name={icons.trophy}/> }
      if @best > 1 { "{@best} of {@record} days" } else { "Record: {@record} days" }
    </span>
  </button>
}
