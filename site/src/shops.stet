// A menu over each neon sign, for choosing the sign and so its note.
import widgets/menus
import ./editor
import ./picture/colors { neon_of }
import ./picture/neon { tubes_of }
import ./rules/music { Sign }
import ./rules/units { Dash, dash_count }

pub view Shops() {
  <div class="shops" role="group" aria-label="Neon signs">
    for dash in 0..dash_count { <Shop dash={dash}/> }
  </div>
}

view Shop(dash: Dash) {
  live chosen = editor.street.signs[dash]
  live note = editor.street.scale.note_of(@chosen).name()

  <menus.Select
    class="shop"
    aria-label="Sign {dash + 1}: {@chosen.label}, {@note}"
    popup_label="Signs"
  >
    view label() { {@note} }
    for sign in Sign.all.reversed() {
      <menus.Option
        class="choice"
        selected={sign == @chosen}
        on.click={editor.choose_sign(dash, sign)}
      >
        <Tubes sign={sign}/>
        <b>{editor.street.scale.note_of(sign).name()}</b>
        {sign.label}
      </menus.Option>
    }
  </menus.Select>
}

view Tubes(sign: Sign) {
  live rgb = neon_of(sign).rgb

  <svg class="tubes" viewBox="-22 -22 44 44" aria-hidden="true">
    <path d={tubes_of(sign)} stroke="rgb({@rgb >> 16} {u8.wrap(@rgb >> 8)} {u8.wrap(@rgb)})"/>
  </svg>
}
