// Plays the built page through real Web Audio, on a clock that the script moves. The sound is
// rendered offline, so a slow machine changes nothing.

// This runs inside the page. It returns a function that turns the light green and plays for `length`
// seconds, calling `onTurn` with the time as it goes, and then gives the left and right samples.
function openStudio() {
  let seconds = 0, context, onClockRead = () => {}
  const openedAt = Math.ceil(performance.now()), { setTimeout } = window
  performance.now = () => openedAt + 1000 * seconds
  window.requestAnimationFrame = () => 0
  window.setTimeout = wake => setTimeout(wake, 0)

  return async (length, onTurn = () => {}) => {
    window.AudioContext = class extends OfflineAudioContext {
      constructor({ sampleRate }) {
        super(2, length * sampleRate, sampleRate)
        context = this
      }
      async resume() {}
      get state() { return "running" }
      get baseLatency() { return 0 }
      get currentTime() {
        onClockRead()
        return seconds
      }
    }

    document.querySelector(".go").click()
    for (; seconds < length; seconds += 1 / 16) {
      await new Promise(resolve => onClockRead = resolve)
      onTurn(seconds)
    }
    const sound = await context.startRendering()
    return { rate: sound.sampleRate, left: sound.getChannelData(0), right: sound.getChannelData(1) }
  }
}

// Wraps `perform(play, argument)` for runInPage, where `play` is the function above.
export const inStudio = perform => `argument => (${perform})((${openStudio})(), argument)`
