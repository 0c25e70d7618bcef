// Random choices that a seed repeats, so that every run is the same. They work inside the page too.
export function makeDice(seed) {
  const next = () => seed = seed * 48271 % 2147483647
  const below = count => next() % count
  return { next, below, pick: choices => choices[below(choices.length)] }
}
