// A friend's challenge at this hotel, and on closing day how the season compares with it.
import icons { Icon }
import ../game

pub view Rival() {
  friend = game.friend else return

  <p class="rival" aria-live="polite">
    <Icon name={icons.swords}/>
    <span>"Your friend lasted {friend.day().with_noun("day", "days")}."</span>
    if game.is_closed {
      " " <strong>{outcome(game.season.day() - friend.day())}</strong>
    }
  </p>
}

fn outcome(lead: Int) -> Text {
  margin = lead.abs().with_noun("day", "days")
  if lead > 0 {
    "You beat your friend by {margin}!"
  } else if lead < 0 {
    "You fell short by {margin}."
  } else {
    "You tied with your friend."
  }
}

expect outcome(1) == "You beat your friend by 1 day!" and outcome(-1) == "You fell short by 1 day."
