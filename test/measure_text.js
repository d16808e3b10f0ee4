// Runs in a class set's file, and replaces its body with a list of what's wrong with the text.
const pen = document.createElement("canvas").getContext("2d");

// Returns the upright box on the screen that holds this one of the element's.
function onScreen(element, left, top, right, bottom) {
  const matrix = element.getScreenCTM();
  const corners = [left, right].flatMap(x => [top, bottom].map(y => new DOMPoint(x, y).matrixTransform(matrix)));
  const [xs, ys] = [corners.map(corner => corner.x), corners.map(corner => corner.y)];
  return { left: Math.min(...xs), top: Math.min(...ys), right: Math.max(...xs), bottom: Math.max(...ys) };
}

// Returns each line of a text. Its box is as high as its ink, and has a fifth of the type's size to
// spare at each end, so that two lines whose boxes don't meet can't be read as one.
function linesOf(text) {
  const style = getComputedStyle(text), size = parseFloat(style.fontSize);
  pen.font = `${style.fontStyle} ${style.fontWeight} 1000px ${style.fontFamily}`;
  const places = [...text.textContent].map((_, at) => at).filter(at => text.textContent[at] != " ");
  return [...Map.groupBy(places, at => text.getStartPositionOfChar(at).y)].map(([baseline, line]) => {
    const words = text.textContent.slice(line[0], line.at(-1) + 1), ink = pen.measureText(words);
    const left = text.getStartPositionOfChar(line[0]).x, right = text.getEndPositionOfChar(line.at(-1)).x;
    const top = baseline - ink.actualBoundingBoxAscent * size / 1000;
    const bottom = baseline + ink.actualBoundingBoxDescent * size / 1000;
    return { words, box: onScreen(text, left - size / 5, top, right + size / 5, bottom) };
  });
}

const meets = (a, b) => a.left < b.right && b.left < a.right && a.top < b.bottom && b.top < a.bottom;
const isInside = (a, b) => b.left <= a.left && a.right <= b.right && b.top <= a.top && a.bottom <= b.bottom;

function faultsOf(page) {
  const lines = [...page.querySelectorAll("text")].flatMap(linesOf), faults = [];
  const shapes = [
    ...[...page.querySelectorAll(":scope > circle")].map(circle => ["a circle", circle]),
    ...[...page.querySelectorAll(":scope > g[transform]")].map(bear => ["the bear", bear]),
  ].map(([name, shape]) => [name, shape.getBoundingClientRect()]);
  const edges = page.getBoundingClientRect();
  for (const [at, { words, box }] of lines.entries()) {
    if (!isInside(box, edges)) faults.push(`"${words}" runs off the page`);
    for (const other of lines.slice(at + 1)) {
      if (meets(box, other.box)) faults.push(`"${words}" runs into "${other.words}"`);
    }
    for (const [name, shape] of shapes) {
      const isItsLetter = name == "a circle" && words.length == 1 && isInside(box, shape);
      if (meets(box, shape) && !isItsLetter) faults.push(`"${words}" runs into ${name}`);
    }
  }
  return faults.map(fault => `${page.querySelector("title").textContent}: ${fault}`);
}

document.body.textContent = JSON.stringify([...document.querySelectorAll("body > svg")].flatMap(faultsOf));
