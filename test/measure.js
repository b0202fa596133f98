// Functions that measure what a picture shows. viewer.py runs this inside each one that it opens.
const picture = document.documentElement;

// Text is measured in whole pixels, so a wide picture mustn't be shrunk to fit the window.
picture.setAttribute("width", picture.viewBox.baseVal.width);
picture.setAttribute("height", picture.viewBox.baseVal.height);

function isShowing(element) {
  if (element === picture) return true;
  const style = getComputedStyle(element);
  const isHidden = style.display === "none" || style.visibility === "hidden" || style.opacity === "0";
  return !isHidden && isShowing(element.parentNode);
}

const showing = selector => [...picture.querySelectorAll(selector)].filter(isShowing);
const textsOn = element => [...element.querySelectorAll("text")].map(text => text.textContent);

function isInside(inner, outer) {
  const [a, b] = [inner.getBoundingClientRect(), outer.getBoundingClientRect()];
  return b.left <= a.left && a.right <= b.right && b.top <= a.top && a.bottom <= b.bottom;
}

// Whether a door's or a fold's number stays between the sides of the plate that's behind it.
function fitsItsPlate(part) {
  const text = part.querySelector("text");
  const [a, b] = [text.getBBox(), text.previousElementSibling.getBBox()];
  return b.x <= a.x && a.x + a.width <= b.x + b.width;
}

const cardsShowing = () => showing("circle[r='9']").map(dot => dot.parentNode);

function isCrossedBy(text, path) {
  const box = text.getBoundingClientRect();
  for (let along = 0; along <= path.getTotalLength(); along += 2) {
    const { x, y } = path.getPointAtLength(along).matrixTransform(path.getScreenCTM());
    if (box.left <= x && x <= box.right && box.top <= y && y <= box.bottom) return true;
  }
  return false;
}

function overlap(one, other) {
  const [a, b] = [one.getBoundingClientRect(), other.getBoundingClientRect()];
  return a.left < b.right && b.left < a.right && a.top < b.bottom && b.top < a.bottom;
}

// Each button's label, with how many shapes it covers, besides its own and the background.
function buttons() {
  const shapes = showing("g :is(rect, path, circle, text), :scope > text");
  return showing("[cursor]").map(button => [
    textsOn(button)[0],
    shapes.filter(shape => !button.contains(shape) && overlap(shape, button)).length,
  ]);
}

// The line of the heading that has this baseline.
function headingAt(y) {
  const [line] = showing(`g[transform="translate(30 0)"] > text[y="${y}"]`);
  const { left, right } = line.getBoundingClientRect();
  return { text: line.textContent, left, right };
}

// The tooltips that the pointer can find, going along each of a card's lines.
function tooltipsOver(card) {
  const { left, right, top, bottom } = card.querySelector("rect").getBoundingClientRect();
  const found = new Set();
  for (let y = top + 7; y < bottom; y += 20) {
    for (let x = left + 47; x < right; x += 100) {
      let under = document.elementFromPoint(x, y);
      while (under !== picture && !under.querySelector(":scope > title")) under = under.parentNode;
      if (under !== picture) found.add(under.querySelector(":scope > title").textContent);
    }
  }
  return [...found];
}

const opacityOf = element =>
  element === picture ? 1 : getComputedStyle(element).opacity * opacityOf(element.parentNode);

// For each guest: the latest room on each card of theirs that can be seen, or null for none, and
// what hovering gives there. There are two while a newer card fades in over an older one.
function hovers() {
  const piles = new Map();
  for (const card of cardsShowing()) {
    const place = card.querySelector("rect").getBoundingClientRect().top;
    piles.set(place, [...(opacityOf(card) < 1 ? piles.get(place) ?? [] : []), card]);
  }
  return [...piles.values()].map(pile => ({
    rooms: pile.map(card => {
      const [, earlier, ...room] = card.querySelectorAll("text")[1].childNodes;
      return earlier ? room.map(line => line.textContent).join("") : null;
    }),
    tooltips: tooltipsOver(pile[0]),
  }));
}

function frame() {
  const guests = showing(".guest");
  const paths = showing("path[stroke-dasharray]");
  const cardTexts = cardsShowing().flatMap(card => [...card.querySelectorAll("text")]);
  return {
    scenes: showing(":scope > g").length,
    doors: showing(".door").map(door => ({
      label: textsOn(door)[0],
      guests: guests.filter(guest => isInside(guest.firstElementChild, door)).map(textsOn),
    })),
    cards: cardsShowing().map(textsOn),
    paths: paths.length,
    crossed: cardTexts
      .filter(text => paths.some(path => isCrossedBy(text, path)))
      .map(text => text.textContent),
    overflowing: cardTexts
      .filter(text => !isInside(text, text.parentNode.querySelector("rect")))
      .map(text => text.textContent),
    spilled: showing(".door, .fold").filter(part => !fitsItsPlate(part)).map(textsOn),
  };
}
