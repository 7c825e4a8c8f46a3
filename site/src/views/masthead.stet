import icons { Icon }
import ../current
import ../desk
import ./archive_dialog { ArchiveDialog }
import ./house_rules { HouseRulesDialog }
import ./lookup { Lookup }
import ./notices { Notices }

pub view Masthead() {
  var shows_rules = false
  var shows_archive = false

  <header class="masthead">
    <hgroup>
      <h1>"Words We Keep Reusing"</h1>
      <p>
        if current.is_made_up {
          "{current.name}, a made-up Swedish crossword magazine"
        } else {
          {current.name}
        }
        " · issues {desk.archive.first_issue}–{desk.archive.last_published}"
      </p>
    </hgroup>
    <div class="tools">
      <Lookup/>
      <button aria-label="House rules" on.click={@shows_rules = true}>
        <Icon name={icons.sliders_horizontal}/>
        <span class="wide-only">"House rules"</span>
      </button>
      <button aria-label="Archive" on.click={@shows_archive = true}>
        <Icon name={icons.folder_open}/>
        <span class="wide-only">"Archive"</span>
      </button>
    </div>
  </header>
  <Notices/>
  if @shows_archive { <ArchiveDialog on.close={@shows_archive = false}/> }
  if @shows_rules { <HouseRulesDialog on.close={@shows_rules = false}/> }
}
