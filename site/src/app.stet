import widgets/toasts
import ./controls { Controls }
import ./help { Help }
import ./keeping
import ./keys { KeyList }
import ./link_notice { LinkNotice }
import ./sound/speaker { Speaker, WebSpeaker }
import ./stage { Stage }
import ./toolbar { Toolbar }

with Speaker = WebSpeaker {}

// Nothing else can write over your route or its history.
claim never uses Storage.set except [keeping.save, keeping.adopt]

view Page() {
  <main class="dark" on.mount={keys.listen()}>
    <header>
      <h1>"Walnuts " <small>"at the"</small> <span>" Green Light"</span></h1>
      <Toolbar/>
    </header>
    <LinkNotice/>
    <Stage/>
    <Controls/>
    <Help><KeyList/></Help>
    <toasts.ToastList/>
  </main>
}
