// A date's stamp and the streak, as closing day and the guest book show them.
import icons { Icon }
import time { Date }
import ../almanac { in_words }
import ../guest_book { Stamp }
import ../saves
import ../today

pub table label_of(stamp: Stamp) -> Str {
  :plain => "Plain stamp"
  :gold  => "Gold stamp"
}

pub view StampMark(stamp: Stamp) {
  <span class="stamp {stamp.name}-stamp" aria-hidden="true">
    <Icon name={if stamp == :gold { icons.star } else { icons.circle_check }}/>
  </span>
}

pub view Streak() {
  <p class="streak">"Streak " <strong>{saves.book.streak(today.date)}</strong></p>
}

// What the date has earned so far, which may have been in an earlier season.
pub view Award(date: Date) {
  live stamp = saves.book.stamp(date)

  <div class="award" role="status">
    if @stamp is some(stamp) { <StampMark stamp={stamp}/> }
    <p class="verdict">
      <b>
        if @stamp is some(stamp) { "{label_of(stamp)}." } else { "No stamp." }
      </b>
      " {remark(@stamp, saves.book.had_help(date), date, today.date)}"
    </p>
    <Streak/>
  </div>
}

fn remark(stamp: Stamp?, had_help: Bool, date: Date, now: Date) -> Text {
  match stamp {
    some(:gold) => "You lasted as long as the record, with no help."
    some(:plain) if date != now => "You closed this hotel on its own date."
    some(:plain) if had_help =>
      "It can’t turn gold, since you’ve used Hint or Reveal the record here."
    some(:plain) =>
      "For gold, last as long as the record today, with no Hint and no Reveal the record."
    none if date < now =>
      "A hotel is stamped only if it’s closed on its own date, which has passed."
    none if date > now => "It isn’t this hotel’s date yet. Close it again on {in_words(date)}."
    none => "This season closed on another date. Close the hotel again today."
  }
}
