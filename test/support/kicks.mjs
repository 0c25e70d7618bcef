// Tells the kick from the other sounds. These run inside the page.

// The kick is known by its length, which sound/instruments.stet gives it.
export function isKick(source) {
  return source.buffer.duration.toFixed(2) === "0.34"
}

// From then on, `speaker` is the page's AudioContext, and `kicks` has the time at which each kick
// sounds. That's later than was asked, if it was handed over late.
export function listenForKicks() {
  window.kicks = []
  const { start } = AudioBufferSourceNode.prototype
  AudioBufferSourceNode.prototype.start = function (time) {
    window.speaker = this.context
    if (isKick(this)) kicks.push(Math.max(time, speaker.currentTime))
    start.call(this, time)
  }
}
