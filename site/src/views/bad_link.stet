// Says why the page didn't open the hotel that its link named.
import icons { Icon }
import ../almanac { first_date, in_words }
import ../arrival
import ../links { Shut }
import ./verdict { Verdict }

pub view BadLink() {
  objection = arrival.bad_link else return

  <div class="bad-link" role="alert">
    <div>
      match objection {
        :to_sentence(draft) => {
          <p><b>"That link’s sentence can’t be played."</b></p>
          <Verdict draft={draft}/>
        }
        :to_date(reason) => {
          <p><b>"That link’s hotel isn’t open."</b></p>
          <p class="note refusal">{why_shut(reason)}</p>
        }
      }
    </div>
    <button class="ghost icon" aria-label="Dismiss" on.click={arrival.dismiss_bad_link()}>
      <Icon name={icons.x}/>
    </button>
  </div>
}

fn why_shut(reason: Shut) -> Text {
  match reason {
    :not_a_date => "That’s not a date. A date is written like 2027-03-01."
    :before_the_first => "That date is before the first hotel, which is {in_words(first_date)}’s."
    :not_yet(date) => "The hotel for {in_words(date)} is not yet open."
  }
}
