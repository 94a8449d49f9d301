// How to play.
import widgets/shortcuts
import ../keys
import ../vocabulary
import ./leaflet { Leaflet }
import ./stamp { StampMark }

pub view Rules(on.close) {
  <Leaflet title="How to play" on.close={on.close()}>
    <div class="rules">
      <p>
        "The hotel stays open while the sentence over its door reads properly. Each day you melt "
        <b>"one letter"</b> " or " <b>"one whole word"</b> ", and the rest stays in order. "
        "When nothing more can melt, the hotel closes and you get its poem."
      </p>
      <p class="example">
        <samp>"She splays"</samp>
        " → "
        <samp>"She plays"</samp>
        " → "
        <samp>"He plays"</samp>
        " → "
        <samp>"He pays"</samp>
      </p>
      <h3>"The sun"</h3>
      <p>
        "On a sunny day, only the half of the words nearer the sun can melt. A middle word counts "
        "for both sides. Watch the forecast, and save something for each sunny day."
      </p>
      <h3>"What reads properly"</h3>
      <p>
        "The hotel knows {vocabulary.word_count.with_commas()} words, and these shapes of sentence."
      </p>
      <ul>
        <li>"A subject and a verb that agree: " <samp>"The old owl sings"</samp></li>
        <li>
          "With an object or a description: "
          <samp>"We eat pears"</samp> ", "
          <samp>"Ice is cold"</samp>
        </li>
        <li>"With a how or a where: " <samp>"Snow falls softly on the roof"</samp></li>
        <li>"Two that are joined: " <samp>"I skate and she sleeps"</samp></li>
        <li>
          "A command, which needs no subject: "
          <samp>"Ring the bell"</samp> ", "
          <samp>"Sing"</samp>
        </li>
      </ul>
      <h3>"The record"</h3>
      <p>
        "Every record is a real season, which you can read on closing day. A refused melt costs "
        "nothing, and you can undo as often as you like."
      </p>
      <h3>"Challenges"</h3>
      <p>
        "On closing day, "
        <b>"Challenge a friend"</b>
        " copies a link to that hotel with your best "
        "there. Whoever opens it is told how long you lasted, and on their own closing day, whether "
        "they beat you, tied or fell short."
      </p>
      <p>
        "Each hotel remembers the longest challenge that you’ve opened. If your friend lasted longer "
        "than the record, their season becomes the record, but never your best. Opening a challenge "
        "leaves your season as it was, and isn’t help, so a stamp can still turn gold."
      </p>
      <h3>"Today’s hotel"</h3>
      <p>
        "Every date from 1 January 2027 has its own hotel, The Wayside Inn, which is the same for "
        "everyone. " <b>"Today’s hotel"</b> " opens the one for your device’s date, and midnight "
        "never interrupts a season. Send the page’s address to a friend, who can open any date "
        "through their tomorrow. Carving its words opens a different hotel, with its own saves."
      </p>
      <h3>"Stamps and your streak"</h3>
      <ul>
        <li>
          <StampMark stamp={:plain}/>
          " Close a hotel on its own date to earn a stamp, which you keep for good. On any other "
          "date, the season counts only for your best."
        </li>
        <li>
          <StampMark stamp={:gold}/>
          " The stamp is gold if that season is as long as the record, and you have never used Hint "
          "or Reveal the record at that hotel. A plain stamp can turn gold until its date is over."
        </li>
      </ul>
      <p>
        "Your streak is the number of stamped dates in a row, ending today, or yesterday if today "
        "has no stamp yet. The "
        <b>"guest book"</b>
        ", under Hotels, shows your streak, stamps and "
        "best poems, and opens any date through today."
      </p>
      <div class="wide-only">
        <h3>"Keys"</h3>
        <p>"Tab to the sentence, move with the arrow keys, and melt with Enter."</p>
        <shortcuts.Sheet commands={keys.commands}/>
      </div>
    </div>
  </Leaflet>
}
