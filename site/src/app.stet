// Pound, Turn and Pound: a page that works out the fastest safe rhythm for making mochi.
import widgets/toasts
import ./editor
import ./speaker { BrowserSpeaker, Speaker }
import ./theater { Theater }
import ./wheel { Wheel }
import ./verdict_panel { VerdictPanel }
import ./workbench { Workbench }

with Speaker = BrowserSpeaker {}

view Page() {
  <main
    class="dark"
    class.is-contradicted={not editor.desk.is_solved()}
    on.keydown.escape={editor.select(:nothing)}
  >
    <header class="masthead">
      <h1>"Pound, Turn and Pound"</h1>
      <p>"Say what waits for what, and the team finds its fastest safe rhythm."</p>
    </header>
    <Theater/>
    <Wheel/>
    <Workbench/>
    <VerdictPanel/>
    <toasts.ToastList/>
  </main>
}
