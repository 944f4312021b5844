import widgets/shortcuts
import widgets/toasts
import ./chain_panel { ChainPanel }
import ./chain_table { ChainTable }
import ./city_map { CityMap }
import ./commands
import ./help { Help }
import ./limit_fields { LimitFields }
import ./scoreboard { Scoreboard }
import ./selection
import ./session
import ./top_bar { TopBar }
import ./welcome { Welcome }

// Nothing on the page can save without catching up with other tabs, which `perform` does first.
claim never uses Storage.set except [session.perform]

view Page() {
  var listener = shortcuts.Listener()

  <div
    class="app"
    on.keydown={
      if @listener.press(event, commands.commands) is some(action) { commands.run(action) }
    }
  >
    <TopBar/>
    <main>
      <div class="stage"><Scoreboard/><LimitFields/><CityMap/></div>
      <div class="side">
        <ChainTable/>
        if selection.selected is some(chain) {
          <ChainPanel key={chain} chain={chain}/>
        } else {
          <Welcome/>
        }
      </div>
    </main>
    if commands.shows_help { <Help/> }
    <toasts.ToastList/>
  </div>
}
