// layout.py runs this in Chromium. The page is opened in a frame, which stands for the window.

// Returns what's wrong with a dance's card: blank, solved, and with the longest titles chosen.
async function checkDance(dance, windows, textSize, pointer) {
  const longest = ["willow", "arch", "corners", "petronella", "poussette"]
    .find(figure => dance.figures.includes(figure));
  const cards = { blank: [], solved: dance.card, muddled: dance.card.map(() => longest) };
  const faults = [];
  for (const [state, figures] of Object.entries(cards)) {
    const frame = await openCard(dance.address, figures);
    const page = frame.contentDocument;
    const device = `(width: ${frame.width / textSize}em) and (pointer: ${pointer})`;
    if (!frame.contentWindow.matchMedia(device).matches) throw new Error(`${device} wasn't set`);

    for (const [width, height] of windows) {
      Object.assign(frame, { width, height });
      const found = faultsOf(page);
      const isOrdinary = width === 1280 && height === 800 && textSize === 16 && pointer === "fine";
      if (isOrdinary && depthOfMemories(page) > height) found.push("a memory is out of sight");
      faults.push(...found.map(fault => `${state}, ${width} by ${height}: ${fault}`));
    }

    frame.remove();
  }

  return faults;
}

// Opens a dance with these figures chosen, and carries the dancers through them.
async function openCard(address, figures) {
  const query = new URLSearchParams(address);
  const sheet = { columns: [], calls: figures.map(chosen => ({ chosen })), was_solved: false };
  const sheets = { [`${query.get("evening")}-${query.get("dance")}`]: sheet };
  localStorage.setItem("lost-card", JSON.stringify({ sheets }));

  const frame = Object.assign(document.createElement("iframe"), { src: `/${address}`, width: 1280 });
  document.body.append(frame);
  const find = selector => waitFor(selector, () => frame.contentDocument.querySelector(selector));
  await find(".scrap");
  for (let call = 1; call < figures.length; call++) {
    (await find(`[aria-label="Carry the dancers forward through figure ${call}"]:enabled`)).click();
    await find(`#column-${call} .counter`);
  }

  return frame;
}

async function waitFor(what, look) {
  for (const deadline = Date.now() + 60_000; Date.now() < deadline; ) {
    if (look()) return look();
    await new Promise(resume => setTimeout(resume));
  }

  throw new Error(`${what} never came`);
}

function faultsOf(page) {
  const card = page.querySelector(".lost-card");
  const all = selector => [...card.querySelectorAll(selector)].filter(it => it.checkVisibility());
  const boxOf = element => ({ element, box: element.getBoundingClientRect() });
  const linesOf = element => {
    const range = page.createRange();
    range.selectNodeContents(element);
    return [...range.getClientRects()].map(box => ({ element, box }));
  };

  // Nothing that's drawn on the card may lie over or under a button, or over a memory's words.
  const buttons = all("button").map(boxOf);
  const words = all(".scrap b, .scrap q, .verdict").flatMap(linesOf).map(lettersOf);
  const labels = all("h2, h3, small").flatMap(linesOf);
  const drawn = [...buttons, ...labels, ...all(".scrap, .portrait").map(boxOf)];
  const paper = card.getBoundingClientRect();
  const faults = new Set();
  for (const { element, box } of [...buttons, ...words]) {
    if (!holds(paper, box)) faults.add(`${nameOf(element)} is off the card`);
    for (const other of drawn) {
      if (overlap(box, other.box) && !other.element.contains(element)) {
        faults.add(`${nameOf(element)} meets ${nameOf(other.element)}`);
      }
    }
  }

  for (const { element, box } of buttons) {
    if (!linesOf(element).every(line => holds(box, line.box))) {
      faults.add(`${nameOf(element)} spills out of its button`);
    }
  }

  // A click on each button's middle lands on it.
  for (const { element } of buttons) {
    element.scrollIntoView({ block: "nearest", behavior: "instant" });
    const { x, y, width, height } = element.getBoundingClientRect();
    if (!element.contains(page.elementFromPoint(x + width / 2, y + height / 2))) {
      faults.add(`${nameOf(element)} doesn't take a click`);
    }
  }

  const root = page.documentElement;
  if (root.scrollWidth > root.clientWidth) faults.add("the page is wider than the window");
  return [...faults];
}

function depthOfMemories(page) {
  const bottoms = [...page.querySelectorAll(".scrap")].map(it => it.getBoundingClientRect().bottom);
  return Math.max(...bottoms) + page.defaultView.scrollY;
}

// A line's box has room above and below its letters, and more so on a memory, which is tilted.
function lettersOf({ element, box }) {
  const spare = box.height / 5;
  return { element, box: new DOMRect(box.x, box.y + spare, box.width, box.height - 2 * spare) };
}

// Both of these allow a pixel for rounding.
function overlap(a, b) {
  return Math.min(a.right, b.right) - Math.max(a.left, b.left) > 1
    && Math.min(a.bottom, b.bottom) - Math.max(a.top, b.top) > 1;
}

function holds(outer, inner) {
  return inner.left >= outer.left - 1 && inner.right <= outer.right + 1
    && inner.top >= outer.top - 1 && inner.bottom <= outer.bottom + 1;
}

function nameOf(element) {
  const name = element.getAttribute("aria-label") ?? element.textContent;
  return `<${element.classList[0] ?? element.localName}> "${name}"`;
}
