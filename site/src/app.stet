import site
import widgets/tooltips
import ./desk
import ./views/repeats { Repeats }

const config = site.Config { base: "./" }

view Page() {
  <div class="page">
    <header class="masthead">
      <hgroup>
        <h1>"Words We Keep Reusing"</h1>
        <p>
          if desk.is_made_up {
            "{desk.name}, a made-up Swedish crossword magazine"
          } else {
            {desk.name}
          }
          " · issues {desk.archive.first_issue}–{desk.archive.last_published}"
        </p>
      </hgroup>
    </header>
    <main><Repeats/></main>
    <tooltips.Tooltips delay={80ms}/>
  </div>
}
