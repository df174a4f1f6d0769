import icons { Icon }
import ./exercise
import ./views/board { Board }
import ./views/findings { Findings }
import ./views/map { CanalMap }
import ./views/supply { Supply }

view Page() {
  <div class="page">
    <header class="masthead">
      <span class="mark"><Icon name={icons.droplets}/></span>
      <hgroup>
        <h1>"Drought Water Priority Board"</h1>
        <p>{exercise.network.title}</p>
      </hgroup>
    </header>
    <main>
      <Supply/>
      <div class="workspace">
        <div class="desk"><Board/><Findings/></div>
        <CanalMap/>
      </div>
    </main>
  </div>
}
