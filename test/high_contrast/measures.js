// What high_contrast.py asks about the page's elements. Contrast is as WCAG defines it.

function all(selector) {
  return [...document.querySelectorAll(selector)].filter(it => it.checkVisibility())
}

// Paints CSS colors over each other, and returns the red, green and blue that result.
function blend(colors) {
  const pixel = new OffscreenCanvas(1, 1).getContext("2d", { willReadFrequently: true })
  for (const color of colors) {
    pixel.fillStyle = color
    pixel.fillRect(0, 0, 1, 1)
  }
  return [...pixel.getImageData(0, 0, 1, 1).data.slice(0, 3)]
}

function luminance(colors) {
  const [red, green, blue] = blend(colors)
    .map(it => it / 255)
    .map(it => (it <= 0.04045 ? it / 12.92 : ((it + 0.055) / 1.055) ** 2.4))
  return 0.2126 * red + 0.7152 * green + 0.0722 * blue
}

// The backgrounds that make up an element's, from the page's own to the element's.
function backgrounds(element) {
  if (!element) return []
  return [...backgrounds(element.parentElement), getComputedStyle(element).backgroundColor]
}

function contrastOn(element, color) {
  const behind = backgrounds(element)
  const both = [luminance(behind), luminance([...behind, color])]
  return (Math.max(...both) + 0.05) / (Math.min(...both) + 0.05)
}

function textContrast(element) {
  return contrastOn(element, getComputedStyle(element).color)
}

function isFilled(element) {
  return contrastOn(element.parentElement, getComputedStyle(element).backgroundColor) >= 3
}

// The width of the element's thinnest border, or 0 if one of them can't be seen.
function borderWidth(element) {
  const style = getComputedStyle(element)
  return Math.min(...["Top", "Right", "Bottom", "Left"].map(side =>
    contrastOn(element.parentElement, style[`border${side}Color`]) >= 3
      ? parseFloat(style[`border${side}Width`])
      : 0
  ))
}

function hasEdge(element) {
  return isFilled(element) || borderWidth(element) > 0
}

const marked = "[aria-current], [aria-pressed=true], .current, .cited"

// Whether it's filled, or has a heavier border, where those beside it that aren't marked don't.
function standsOut(element) {
  const others = [...element.parentElement.children].filter(it => !it.matches(marked))
  return others.length > 0 && others.every(other =>
    !isFilled(other) && (isFilled(element) || borderWidth(element) > borderWidth(other))
  )
}

// Forced colors leave an SVG's fills as they are.
function elementsWithText() {
  return all("body *:not(svg *)").filter(element =>
    [...element.childNodes].some(it => it.nodeType == Node.TEXT_NODE && it.data.trim())
  )
}

// The browser draws its own fields, and the others mean the same without their backgrounds.
const mayLoseBackground = "input, .rooms, .porch, .lawn, .count, .chosen, .masthead > svg"

// The elements whose background sets them off from what's around them.
function paintedBoxes() {
  return all(`body *:not(${mayLoseBackground})`).filter(element =>
    contrastOn(element.parentElement, getComputedStyle(element).backgroundColor) > 1
  )
}

function nameOf(element) {
  const own = [element.localName, ...element.classList].join(".")
  return element.classList.length > 0 ? own : `${nameOf(element.parentElement)} > ${own}`
}
