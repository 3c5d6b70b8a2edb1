import icons { Icon }
import site
import ./desk
import ./script_page { ScriptPage }

const config = site.Config { base: "./" }

view Page() {
  <div class="app">
    <header class="top-bar dark">
      <hgroup>
        <Icon name={icons.clapperboard}/>
        <p>"Breakdown Marker"</p>
        <h1>{desk.title}</h1>
      </hgroup>
    </header>
    <main><ScriptPage/></main>
  </div>
}
