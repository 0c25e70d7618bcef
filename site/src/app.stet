import widgets/toasts
import ./controls { Controls }
import ./help { Help }
import ./sound/speaker { Speaker, WebSpeaker }
import ./stage { Stage }
import ./toolbar { Toolbar }

with Speaker = WebSpeaker {}

view Page() {
  <main class="dark" on.keydown={help.press(event)}>
    <header>
      <h1>"Walnuts " <small>"at the"</small> <span>" Green Light"</span></h1>
      <Toolbar/>
    </header>
    <Stage/>
    <Controls/>
    <Help/>
    <toasts.ToastList/>
  </main>
}
