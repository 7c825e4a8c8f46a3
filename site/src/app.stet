import site
import widgets/tabs
import widgets/toasts
import widgets/tooltips
import ./navigation { Screen }
import ./spare
import ./views/coming { Coming }
import ./views/details { Details }
import ./views/masthead { Masthead }
import ./views/repeats { Repeats }
import ./views/work_bar { WorkBar }

const config = site.Config { base: "./" }

view Page() {
  <spare.Copies/>
  if not spare.is_loading { <Screens/> }
}

view Screens() {
  <div class="page">
    <Masthead/>
    <tabs.Tabs
      id="screens"
      class="screens"
      aria-label="Screen"
      items={Screen.all}
      selected={navigation.screen}
      on.select={navigation.go_to(value)}
    >
      view label(screen) { {screen.label} }
    </tabs.Tabs>
    <main>
      <tabs.Panel id="screens">
        match navigation.screen {
          :repeats => <Repeats/>
          :coming => <Coming/>
        }
      </tabs.Panel>
    </main>
    <WorkBar/>
    if navigation.opened_history is some(history) { <Details history={history}/> }
    <toasts.ToastList/>
    <tooltips.Tooltips delay={80ms}/>
  </div>
}
