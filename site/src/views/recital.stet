// A season's poem, as it's shown on closing day and whenever it's read again.
import icons { Icon }
import widgets/toasts
import ../poem
import ../season { Season }

pub view Recital(title: Str, season: Season) {
  <h2>{title}</h2>
  <p class="dates">{poem.dates(season)}</p>
  <ol class="poem">
    for i, verse in poem.verses(season) key i {
      <li style.animation-delay="{500 + i * 130}ms">
        {verse.before}<span class="melting">{verse.melting}</span>{verse.after}
      </li>
    }
  </ol>
}

pub view CopyButton(title: Str, season: Season) {
  fn copy_poem() {
    if await Clipboard.write(poem.as_text(title, season)) {
      toasts.show("The poem is copied.", kind: :success)
    } else {
      toasts.show("This browser wouldn’t copy the poem.", kind: :error)
    }
  }

  <button on.click={await copy_poem()}><Icon name={icons.feather}/>"Copy the poem"</button>
}
