// Waits by the clock on the wall, in a script or inside the page.
export function pause(seconds) {
  return new Promise(resolve => setTimeout(resolve, 1000 * seconds))
}

// This runs inside the page. Frames are slow to draw without a GPU, so a script that doesn't look
// at the picture goes without them.
export function stopFrames() {
  window.requestAnimationFrame = () => 0
}
