// Lets her start a misted tent's places from another tent's words.
import icons { Icon }
import widgets/menus
import ../game
import ../rules/rumor { Name }
import ../rules/scene { SeenTent }
import ./list_rows { keep_key_from_row, keep_press_from_row }

// This is a menu, since a select would copy the first tent as soon as an arrow key reached it.
pub view CopyFrom(name: Name) {
  <span
    class="copy-from"
    role="presentation"
    on.click={keep_press_from_row(event)}
    on.pointerdown={keep_press_from_row(event)}
    on.keydown={keep_key_from_row(event)}
  >
    <menus.Menu
      aria-label="Copy from another tent into {name.title()}'s row"
      popup_label="Tents to copy into {name.title()}'s row"
    >
      view label() { "Copy from"<Icon name={icons.chevron_down}/> }
      for source in game.tents {
        if source.name != name { <Source source={source} name={name}/> }
      }
    </menus.Menu>
  </span>
}

// Only a version that the notebook already has can be copied, so a copy gives nothing away.
view Source(source: SeenTent, name: Name) {
  live is_known = game.versions.has(source.name)

  <menus.MenuItem disabled={not @is_known} on.click={game.copy_words(source.name, name)}>
    {source.name.title()}
    if not @is_known {
      " "
      <small>
        if source.is_misted() { "not filled in yet" } else { "not read yet" }
      </small>
    }
  </menus.MenuItem>
}
