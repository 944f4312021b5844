import ./chain_panel { ChainPanel }
import ./chain_table { ChainTable }
import ./city_map { CityMap }
import ./scoreboard { Scoreboard }
import ./session

view Page() {
  <div class="app">
    <header class="top-bar">
      <h1>"Two Dispatch Plans Untangled"</h1>
      <p>{session.title}</p>
    </header>
    <main>
      <div class="stage"><Scoreboard/><CityMap/></div>
      <div class="side">
        <ChainTable/>
        if session.selected is some(chain) { <ChainPanel key={chain} chain={chain}/> }
      </div>
    </main>
  </div>
}
