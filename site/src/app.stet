import widgets/toasts
import ./chart { Chart }
import ./comparison { Comparison }
import ./controls { LiftSettings, Transport }
import ./editor { Editor }
import ./help { HelpButton }
import ./journal { Journal }
import ./kept { KeptList }
import ./sharing { ShareButton }
import ./shelf { Shelf }
import ./slow_motion { Stopwatch }
import ./sound { SoundButton }
import ./speaker { Speaker, WebAudio }
import ./stage { Stage }
import ./trophies { Trophies }

with Speaker = WebAudio {}

view Page() {
  <main class="dark" on.keydown={help.press(event)}>
    <header class="masthead">
      <h1>"The Clacking Relay"</h1>
      <p>"Hang any mix of balls, swing one, and follow the pulse along the row."</p>
      <div class="row"><SoundButton/><ShareButton/><HelpButton/></div>
    </header>
    <div class="bench">
      <section class="theater" id="theater" aria-label="The cradle">
        <Stage/>
        <Stopwatch/>
        <Transport/>
      </section>
      <Chart/>
    </div>
    <div class="workshop">
      <Shelf/>
      <Editor/>
      <LiftSettings/>
      <Trophies/>
    </div>
    <div class="records"><Journal/></div>
    <div class="results"><KeptList/><Comparison/></div>
    <toasts.ToastList/>
  </main>
}
