import widgets/toasts
import ./chain_panel { ChainPanel }
import ./chain_table { ChainTable }
import ./city_map { CityMap }
import ./scoreboard { Scoreboard }
import ./session
import ./top_bar { TopBar }
import ./welcome { Welcome }

view Page() {
  <div class="app">
    <TopBar/>
    <main>
      <div class="stage"><Scoreboard/><CityMap/></div>
      <div class="side">
        <ChainTable/>
        if session.selected is some(chain) {
          <ChainPanel key={chain} chain={chain}/>
        } else {
          <Welcome/>
        }
      </div>
    </main>
    <toasts.ToastList/>
  </div>
}
