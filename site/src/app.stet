// Pound, Turn and Pound: a page that works out the fastest safe rhythm for making mochi.
import icons { Icon }
import site
import widgets/toasts
import ./commands
import ./desk { Desk }
import ./editor
import ./help { Help }
import ./library { RecipeMenu, RecipeNote }
import ./mixer
import ./overrun_notice { OverrunNotice }
import ./performance { Performance }
import ./playback
import ./saved { Saved }
import ./search_panel { SearchPanel }
import ./sharing { ShareButton }
import ./speaker { BrowserSpeaker, Speaker }
import ./theater { Theater }
import ./verdict_panel { VerdictPanel }
import ./wheel { Wheel }
import ./workbench { Workbench }

const config = site.Config { base: "./" }

// Whatever the page books is the rhythm of the editor's desk, which is its last valid one.
claim never uses Performance.book except [Performance.advance]
claim never uses Performance.advance except [playback.book_ahead]
claim before playback.book_ahead(desk) { desk == editor.desk }

// An edit can't start a new desk, which would lose that rhythm. Only loading a save does.
claim never uses Desk.new except [Saved.desk, Saved.first_visit]

// No sound goes round the gate that keeps them apart.
claim never uses Speaker.play except [mixer.play_tick]

// An offer is used only if it's an allowed order of the score that's on the page.
claim before editor.reorder(offered) { editor.score.allows(offered) }

with Speaker = BrowserSpeaker {}

view Page() {
  <main
    class="dark"
    class.is-contradicted={not editor.desk.is_solved()}
    on.keydown={commands.press(event)}
  >
    <Masthead/>
    <Theater/>
    <Wheel/>
    <Workbench/>
    <aside><RecipeNote/><SearchPanel/><VerdictPanel/></aside>
    if commands.shows_help { <Help on.close={commands.show_help(false)}/> }
    <OverrunNotice is_covered={commands.shows_help}/>
    <toasts.ToastList/>
  </main>
}

view Masthead() {
  <header class="masthead">
    <h1>"Pound, Turn and Pound"</h1>
    <p>"Say what waits for what, and the team finds its fastest safe rhythm."</p>
    <div class="row">
      <RecipeMenu title="Rhythms" shows_puzzles={false}/>
      <RecipeMenu title="Puzzles" shows_puzzles={true}/>
      <ShareButton/>
      <button class="ghost" aria-label="How it works" on.click={commands.show_help(true)}>
        <Icon name={icons.circle_question_mark}/>
        <span class="wordy">"How it works"</span>
      </button>
    </div>
  </header>
}
