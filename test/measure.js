// Runs inside a picture, for browser.py. It stops the animation at each of `times`, and then
// replaces the picture with what it saw, as JSON.
const picture = document.documentElement;

function isShowing(element) {
  if (element === picture) return true;
  const style = getComputedStyle(element);
  return style.display !== "none" && style.opacity !== "0" && isShowing(element.parentNode);
}

const showing = selector => [...picture.querySelectorAll(selector)].filter(isShowing);
const textsOn = element => [...element.querySelectorAll("text")].map(text => text.textContent);

function isInside(inner, outer) {
  const [a, b] = [inner.getBoundingClientRect(), outer.getBoundingClientRect()];
  return b.left <= a.left && a.right <= b.right && b.top <= a.top && a.bottom <= b.bottom;
}

function frameAt(time) {
  picture.setCurrentTime(time);
  const guests = showing(".guest");
  return {
    scenes: showing(":scope > g").length,
    doors: showing(".door").map(door => ({
      label: textsOn(door)[0],
      guests: guests.filter(guest => isInside(guest.firstElementChild, door)).map(textsOn),
    })),
  };
}

function report() {
  picture.pauseAnimations();
  picture.textContent = JSON.stringify(times.map(frameAt));
}

// The animation only starts once the load event is over.
addEventListener("load", () => setTimeout(report));
