// Runs in a class set's file, and replaces its body with a report of its labels and its text's faults.
const pen = document.createElement("canvas").getContext("2d");

// Returns the upright box on the screen that holds this one of the element's.
function onScreen(element, left, top, right, bottom) {
  const matrix = element.getScreenCTM();
  const corners = [left, right].flatMap(x => [top, bottom].map(y => new DOMPoint(x, y).matrixTransform(matrix)));
  const [xs, ys] = [corners.map(corner => corner.x), corners.map(corner => corner.y)];
  return { left: Math.min(...xs), top: Math.min(...ys), right: Math.max(...xs), bottom: Math.max(...ys) };
}

// Measures a text, which is one line. Its box is as high as its ink, and has a fifth of the type's
// size to spare at each end, so that two lines whose boxes don't meet can't be read as one.
function lineOf(text) {
  const style = getComputedStyle(text), size = parseFloat(style.fontSize), words = text.textContent;
  pen.font = `${style.fontStyle} ${style.fontWeight} 1000px ${style.fontFamily}`;
  const ink = pen.measureText(words), scale = size / 1000;
  const { x: left, y: baseline } = text.getStartPositionOfChar(0);
  const right = text.getEndPositionOfChar(words.length - 1).x;
  const top = baseline - ink.actualBoundingBoxAscent * scale;
  const bottom = baseline + ink.actualBoundingBoxDescent * scale;
  const box = onScreen(text, left - size / 5, top, right + size / 5, bottom);
  const isNarrowed = text.hasAttribute("textLength") && right - left < 0.995 * ink.width * scale;
  return { words, box, isNarrowed };
}

const meets = (a, b) => a.left < b.right && b.left < a.right && a.top < b.bottom && b.top < a.bottom;
const isInside = (a, b) => b.left <= a.left && a.right <= b.right && b.top <= a.top && a.bottom <= b.bottom;

function faultsOf(page) {
  const lines = [...page.querySelectorAll("text")].map(lineOf), faults = [];
  const shapes = [
    ...[...page.querySelectorAll(":scope > circle")].map(circle => ["a circle", circle]),
    ...[...page.querySelectorAll(":scope > g[transform]")].map(bear => ["the bear", bear]),
  ].map(([name, shape]) => [name, shape.getBoundingClientRect()]);
  const edges = page.getBoundingClientRect();
  const isHelvetica = getComputedStyle(page).fontFamily.includes("Liberation Sans");
  for (const [at, { words, box, isNarrowed }] of lines.entries()) {
    if (isNarrowed && isHelvetica) faults.push(`"${words}" is narrowed`);
    if (!isInside(box, edges)) faults.push(`"${words}" runs off the page`);
    for (const other of lines.slice(at + 1)) {
      if (meets(box, other.box)) faults.push(`"${words}" runs into "${other.words}"`);
    }
    for (const [name, shape] of shapes) {
      const isItsLetter = name == "a circle" && words.length == 1 && isInside(box, shape);
      if (meets(box, shape) && !isItsLetter) faults.push(`"${words}" runs into ${name}`);
    }
  }
  return faults.map(fault => `${page.querySelector("title").textContent}: ${fault}`);
}

// Returns the words of each label, such as "Student 3", and then of any other text within 4 pixels of it.
function labelsOf(page) {
  const margin = 4, texts = [...page.querySelectorAll("text")];
  return [...page.querySelectorAll(".student")].map(label => {
    const { left, top, right, bottom } = label.getBoundingClientRect();
    const room = { left: left - margin, top: top - margin, right: right + margin, bottom: bottom + margin };
    const near = texts.filter(text => text != label && meets(room, text.getBoundingClientRect()));
    return [label, ...near].map(text => text.textContent);
  });
}

const pages = [...document.querySelectorAll("body > svg")];
document.body.textContent = JSON.stringify({ labels: pages.flatMap(labelsOf), faults: pages.flatMap(faultsOf) });
