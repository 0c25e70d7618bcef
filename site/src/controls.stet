// The controls under the street.
import icons { Icon }
import ./player

pub view Controls() {
  <div class="controls">
    <div class="transport">
      <button class="go" class.stop={player.is_playing} on.click={player.start_or_stop()}>
        if player.is_playing {
          <Icon name={icons.square}/> "Stop the traffic"
        } else {
          <Icon name={icons.play}/> "Turn the light green"
        }
      </button>
    </div>
  </div>
}
