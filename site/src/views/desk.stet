// The front desk, which says how the day stands.
import icons { Icon }
import ../game
import ../gloss { parts_of_speech }
import ../season { Refusal, allowed_melts }
import ../sentence { Melt, melted, name_word, spell }
import ../sharing
import ../weather { Weather }
import ./faulty { Faulty }
import ./reason { Reason }
import ./rival { Rival }
import ./strays

table advice(weather: Weather) -> Str {
  :cloud     => "It’s cloudy, so anything may melt."
  :left_sun  => "The sun is on the left, so only the first half can melt."
  :right_sun => "The sun is on the right, so only the last half can melt."
}

pub view Desk() {
  <div class="desk">
    <Rival/>
    <div role="status">
      match game.notice {
        :quiet if game.is_closed => <Closed/>
        :quiet => <Today/>
        :refused(melt, refusal) => <Refused melt={melt} refusal={refusal}/>
        :hinted(melt, last_day) => <Hint melt={melt} last_day={last_day}/>
      }
    </div>
    <div class="row">
      if not game.is_closed {
        <button
          class="hint"
          class.untouchable={strays.untouchable.has(:hint)}
          on.click={game.ask_for_hint()}
        >
          <Icon name={icons.concierge_bell}/>"Hint"
        </button>
      }
      <button class="undo" disabled={game.season.day() == 1} on.click={game.undo()}>
        <Icon name={icons.undo_2}/>"Undo"
      </button>
      <button disabled={game.season.day() == 1} on.click={game.start_over()}>
        <Icon name={icons.snowflake}/>"Start over"
      </button>
      if game.is_closed {
        <button class="challenge" on.click={sharing.copy_challenge()}>
          <Icon name={icons.swords}/>"Challenge a friend"
        </button>
        <button class="primary end" on.click={game.visit_next()}>
          "Next hotel"<Icon name={icons.arrow_right}/>
        </button>
      }
    </div>
  </div>
}

// Today's sentence, with each word's part of speech under it.
view Glossed() {
  words = game.season.sentence()
  parts = parts_of_speech(words) else panic("a season's sentence reads properly")

  <p class="line glossed">
    for index, word in words key index { <span data-part={parts[index]}>{spell(word)}</span> " " }
  </p>
}

view Today() {
  <Glossed/>
  <p class="note">
    if game.season.day() == 1 {
      <b>"Melt one thing a day, and keep the sentence reading properly. "</b>
      "Pick a letter, or the drop under a word to melt all of it. "
    }
    {advice(game.season.weather())}
  </p>
}

view Closed() {
  live days = game.season.day()
  live short_by = game.record.day() - @days
  live is_suns_fault = not allowed_melts(game.season.sentence(), :cloud).is_empty()

  <Glossed/>
  <p class="note">
    if @is_suns_fault { "Nothing on the sunny side can melt" } else { "Nothing more can melt" }
    ", so the hotel closes after {@days.with_noun("day", "days")}. "
    if @short_by > 0 {
      "The record is {@short_by.with_noun("day", "days")} longer."
    } else {
      <strong>
        if game.holds_record { "The record is yours!" } else { "That equals the record!" }
      </strong>
    }
    <span class="poem-below">" Its poem is below."</span>
  </p>
}

view Hint(melt: Melt, last_day: Int) {
  today = game.season.sentence()

  <Glossed/>
  <p class="note">
    <strong>"Try {melt.describe(today)}."</strong>
    " The concierge sees a way to day {last_day}"
    if last_day < game.record.day() { ", but none to the record from here." } else { "." }
  </p>
}

view Refused(melt: Melt, refusal: Refusal) {
  today = game.season.sentence()

  if refusal is :unreadable(fault) {
    <Faulty words={melted(today, melt)} fault={fault}>
      view reason(text) { <Reason text={text}/> }
    </Faulty>
  } else {
    <Glossed/>
    word = name_word(today, melt.word_index())
    <Reason text="{word} is in the shade. {advice(game.season.weather())}"/>
  }
}
