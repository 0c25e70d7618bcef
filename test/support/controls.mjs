// Works the page's controls. These run inside the page.

// A button is known by its words, or else by its aria-label.
export function findButton(label) {
  return [...document.querySelectorAll("button")]
    .find(button => button.textContent === label || button.ariaLabel === label)
}

export function press(label) {
  findButton(label).click()
}

// Moves a slider, and doesn't let go of it.
export function slide(label, value) {
  const slider = document.querySelector(`[aria-label=${label}]`)
  slider.value = value
  slider.dispatchEvent(new Event("input", { bubbles: true }))
}
