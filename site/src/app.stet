import icons { Icon }
import site
import widgets/tooltips
import ./morning
import ./views/checklist { Checklist }
import ./views/floor { Floor }
import ./views/sign { Sign }

const config = site.Config { base: "./" }

view Page() {
  <div class="page">
    <Masthead/>
    <main class="interview">
      <Checklist/>
      <aside aria-label="The plan so far">
        <Sign decision={morning.plan.decision}/>
        <Floor lineup={morning.plan.lineup}/>
      </aside>
    </main>
    <tooltips.Tooltips/>
  </div>
}

view Masthead() {
  <header>
    <span class="logo"><Icon name={icons.drumstick}/></span>
    <hgroup><h1>"Can We Open Today?"</h1><p>"Copper Hen, a sample franchise"</p></hgroup>
  </header>
}
