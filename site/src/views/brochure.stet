// The list of hotels to choose from.
import icons { Icon }
import ../game
import ../hotels { Hotel }
import ../poem { in_sentence_case }
import ../sentence { Sentence, written }
import ./leaflet { Leaflet }

pub view Brochure(on.close) {
  fn choose(take hotel: Hotel) {
    game.visit(hotel)
    on.close()
  }

  <Leaflet title="Choose a hotel" on.close={on.close()}>
    <ul class="brochure">
      for hotel in game.built_in key hotel.name {
        <Listing name={hotel.name} opening={hotel.found.lines[0]} on.choose={choose(hotel)}>
          <Score hotel={hotel}/>
        </Listing>
      }
      for i, best in game.carved_bests() key i {
        opening = best.lines[0]
        <Listing name={hotels.own_name} opening={opening} on.choose={choose(carved_hotel(opening))}>
          if best.day() > 1 { <span class="score">"Best: {best.day()} days"</span> }
        </Listing>
      }
    </ul>
  </Leaflet>
}

fn carved_hotel(opening: Sentence) -> Hotel {
  hotels.for_sentence(written(opening)) else panic("only a sentence that can be played is listed")
}

view Listing(name: Str, opening: Sentence, children: view(), on.choose) {
  <li>
    <button class="plain" aria-current={opening == game.season.lines[0]} on.click={on.choose()}>
      <span><b>{name}</b><i>{in_sentence_case(opening)}</i></span>
      children()
    </button>
  </li>
}

view Score(hotel: Hotel) {
  live best = game.best_at(hotel).day()
  live record = hotel.record(game.best_at(hotel)).day()

  <span class="score" class.matched={@best >= @record}>
    if @best >= @record { <Icon name={icons.trophy}/> }
    if @best > 1 { "{@best} of {@record} days" } else { "Record: {@record} days" }
  </span>
}
