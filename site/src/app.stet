// Pound, Turn and Pound: a page that works out the fastest safe rhythm for making mochi.
import ./board { Board }
import ./editor

view Page() {
  <main class="dark" class.is-contradicted={not editor.desk.is_solved()}>
    <header class="masthead">
      <h1>"Pound, Turn and Pound"</h1>
      <p>"Say what waits for what, and the team finds its fastest safe rhythm."</p>
    </header>
    <section class="panel workbench" aria-label="Score"><Board/></section>
  </main>
}
