// Contrast as WCAG counts it, from the colors that the browser has settled on.

const pixel = new OffscreenCanvas(1, 1).getContext("2d", { willReadFrequently: true });

// The brightness of these colors when each is painted over the last.
function luminance(colors) {
  for (const color of colors) {
    pixel.fillStyle = color;
    pixel.fillRect(0, 0, 1, 1);
  }

  const [red, green, blue] = [...pixel.getImageData(0, 0, 1, 1).data]
    .map(level => level / 255)
    .map(level => (level <= 0.04045 ? level / 12.92 : ((level + 0.055) / 1.055) ** 2.4));
  return 0.2126 * red + 0.7152 * green + 0.0722 * blue;
}

function backgrounds(element) {
  if (!element) return [matchMedia("(prefers-color-scheme: dark)").matches ? "black" : "white"];
  return [...backgrounds(element.parentElement), getComputedStyle(element).backgroundColor];
}

// A shape in an SVG is judged by its outline, and anything else by its text.
function contrast(element) {
  const style = getComputedStyle(element);
  const behind = backgrounds(element);
  const ink = element instanceof SVGElement ? style.stroke : style.color;
  const [one, other] = [luminance(behind), luminance([...behind, ink])];
  return (Math.max(one, other) + 0.05) / (Math.min(one, other) + 0.05);
}
