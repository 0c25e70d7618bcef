// The controls under the street.
import icons { Icon }
import ./editor
import ./player
import ./rules/music { Scale }
import ./rules/street { GreenTime, Swing }
import ./rules/units { fastest_tempo, slowest_tempo }
import ./slider { Slider }

pub view Controls() {
  <div class="controls">
    <Transport/>
    <Settings/>
  </div>
  <footer>
    <p class="caption light-{player.light.name}">{player.caption}</p>
    <p>"Tap the road for a walnut, a lane's name for its vehicle, or a neon sign for its note."</p>
  </footer>
}

view Transport() {
  <div class="transport">
    <button class="go" class.stop={player.is_playing} on.click={player.start_or_stop()}>
      <Icon name={if player.is_playing { icons.square } else { icons.play }}/>
      if player.is_playing { "Stop the traffic" } else { "Turn the light green" }
    </button>
    <button class="call" disabled={not player.can_call_red} on.click={player.call_red()}>
      <Icon name={icons.hand}/>
      if player.is_red_called { "Red is coming" } else { "Call red" }
    </button>
  </div>
}

view Settings() {
  <div class="settings">
    <label>
      <span>"Tempo " <b>"{editor.route.tempo} bpm"</b></span>
      <Slider
        aria-label="Tempo"
        min={slowest_tempo}
        max={fastest_tempo}
        number={editor.route.tempo}
        on.slide={editor.slide_tempo(value)}
        on.finish={editor.finish_slide()}
      />
    </label>
    <label>
      <span>"Volume " <b>"{player.volume}%"</b></span>
      <Slider
        aria-label="Volume"
        min="0"
        max="100"
        number={player.volume}
        on.slide={player.set_volume(value)}
      />
    </label>
    <label>
      "Scale"
      <select value={editor.street.scale} on.change={editor.choose_scale(value)}>
        for scale in Scale.all { <option value={scale.name}>{scale.label}</option> }
      </select>
    </label>
    <label>
      "Swing"
      <select value={editor.street.swing} on.change={editor.choose_swing(value)}>
        for swing in Swing.all { <option value={swing.name}>{swing.label}</option> }
      </select>
    </label>
    <label>
      "Green lasts"
      <select value={editor.street.green_time} on.change={editor.choose_green_time(value)}>
        for time in GreenTime.all { <option value={time.name}>{time.label}</option> }
      </select>
    </label>
  </div>
}
