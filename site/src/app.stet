import site
import widgets/toasts
import widgets/tooltips
import ./commands
import ./editor
import ./painting
import ./saving
import ./views/share_menu { ShareMenu }
import ./views/toolbar { Toolbar }
import ./views/readout { Readout }
import ./views/earlier_drawings { EarlierButton }
import ./views/gallery { Gallery }
import ./views/help { HelpButton }
import ./views/notice { Notice }
import ./views/paper { Paper }

// As Wasm, the slowest layouts take half as long.
const config = site.Config { wasm: ["site/src/layout/relaxing"] }

// Nothing can go round the one function that keeps a drawing before it's overwritten. The one
// that saves the colors claims to write over no drawing.
claim never uses Storage.set except [saving.store, painting.store]

view Page() {
  <div
    class="app"
    class.holding={editor.is_dragging}
    style.--paper-light="{painting.paper(:light)}"
    style.--paper-dark="{painting.paper(:dark)}"
    style.--blue-light="{painting.paint(:blue, :light)}"
    style.--blue-dark="{painting.paint(:blue, :dark)}"
    style.--red-light="{painting.paint(:red, :light)}"
    style.--red-dark="{painting.paint(:red, :dark)}"
    style.--gold-light="{painting.paint(:gold, :light)}"
    style.--gold-dark="{painting.paint(:gold, :dark)}"
    on.keydown={commands.press(event)}
  >
    <header>
      <img src="/icon.svg" alt="" width="36" height="36"/>
      <h1>"Knot Diagram Sketcher"</h1>
      <HelpButton/>
      <EarlierButton/>
      <ShareMenu/>
    </header>
    <main>
      <Gallery/>
      <div class="bench"><Toolbar/><Paper/><Notice/></div>
      <Readout/>
    </main>
    <toasts.ToastList/>
    <tooltips.Tooltips/>
  </div>
}
