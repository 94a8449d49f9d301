// A season's poem, as it's shown on closing day and whenever it's read again.
import icons { Icon }
import ../copier { copy_and_tell }
import ../poem
import ../season { Season }

pub view Recital(title: Str, season: Season) {
  <h2>{title}</h2>
  <p class="dates">{poem.dates(season)}</p>
  <ol class="poem">
    for i, verse in poem.verses(season) key i {
      <li style.animation-delay="{500 + i * 130}ms">
        {verse.before}<span class="melting">{verse.melting}</span>{verse.after}
      </li>
    }
  </ol>
}

pub view CopyButton(title: Str, season: Season) {
  <button on.click={await copy_and_tell("poem", poem.as_text(title, season))}>
    <Icon name={icons.feather}/>"Copy the poem"
  </button>
}
