// These run inside the page, so each has to stand alone.

// Waits for a button, and presses it.
export async function press(label) {
  const matches = (button) => (button.ariaLabel ?? button.textContent.trim()) === label;
  for (let frame = 0; frame < 600; frame++) {
    await new Promise(requestAnimationFrame);
    const button = [...document.querySelectorAll("button:enabled")].find(matches);
    if (button) return button.click();
  }
  throw new Error(`there's no button called ${label}`);
}

export async function count(selector) {
  await new Promise(requestAnimationFrame);
  return document.querySelectorAll(selector).length;
}

// Scrolls to a diagram, skips to the end of its animations, and says what its markup promises. The
// page tests check those promises against the answers.
export async function describeDiagram(selector, index) {
  const diagram = document.querySelectorAll(selector)[index];
  diagram.scrollIntoView({ block: "center", behavior: "instant" });
  await new Promise(requestAnimationFrame);
  for (const animation of document.getAnimations()) {
    if (animation.effect.getComputedTiming().endTime > 5000) throw new Error("an animation is too slow");
    animation.finish();
  }

  const outer = diagram.getBoundingClientRect();
  const [left, top] = [Math.round(outer.x), Math.round(outer.y)];
  const boxOf = (element) => {
    const { x, y, width, height } = element.getBoundingClientRect();
    return { x: x - left, y: y - top, width, height };
  };

  const spots = [...diagram.querySelectorAll(".spot")];
  const events = spots.map((spot) => {
    const button = spot.querySelector(".event"), { x, y, width } = boxOf(button);
    const look = ["asked", "counted"].find((name) => button.classList.contains(name)) ?? "plain";
    return { name: button.ariaLabel, x: x + width / 2, y: y + width / 2, radius: width / 2, look };
  });

  const isAt = (style, length) => Math.abs(parseFloat(style) - parseFloat(length)) < 0.01;
  const eventAt = (line, end) => events[spots.findIndex(({ style }) =>
    isAt(style.left, line.getAttribute(`x${end}`)) && isAt(style.top, line.getAttribute(`y${end}`))
  )];

  return {
    box: { x: left + scrollX, y: top + scrollY, width: Math.floor(outer.width), height: Math.floor(outer.height) },
    events,
    paper: getComputedStyle(diagram).backgroundColor.match(/\d+/g).map(Number),
    shades: [...diagram.querySelectorAll(".shading polygon")].map((polygon) => ({
      kind: polygon.classList[0],
      corners: [...polygon.points].map((point) => {
        const { x, y } = point.matrixTransform(polygon.getScreenCTM());
        return { x: x - left, y: y - top };
      }),
    })),
    writing: [...diagram.querySelectorAll(".event, .stamp span")].map((element) => {
      const range = new Range();
      range.selectNodeContents(element);
      return { text: element.textContent, ...boxOf(range) };
    }),
    plot: boxOf(diagram.querySelector(".plot")),
    stamps: [...diagram.querySelectorAll(".stamp")].map(boxOf),
    lines: [...diagram.querySelectorAll(".lines line")].map((line) => ({
      from: eventAt(line, 1),
      to: eventAt(line, 2),
      kind: [...line.classList].find((name) => name !== "stroke"),
    })),
  };
}

// Presses the button whose text starts so, and measures the diagram's circles. It waits for no
// frame, so it's quick, and needs motion to be reduced.
export async function pressAndMeasure(label) {
  const buttons = [...document.querySelectorAll("main button")];
  buttons.find((button) => button.textContent.trim().startsWith(label)).click();
  await new Promise((resolve) => setTimeout(resolve));

  const diagram = document.querySelector("main .diagram"), outer = diagram.getBoundingClientRect();
  const events = [...diagram.querySelectorAll(".event")].map((button) => {
    const { x, y, width } = button.getBoundingClientRect();
    return {
      name: button.ariaLabel,
      x: x - outer.x + width / 2,
      y: y - outer.y + width / 2,
      radius: width / 2,
      clock: button.nextElementSibling?.textContent,
      receiver: button.getAttribute("aria-description").match(/^sends to (.+)/)?.[1],
    };
  });
  const arrows = events.filter((event) => event.receiver)
    .map((from) => ({ from, to: events.find(({ name }) => name === from.receiver) }));
  return { events, arrows };
}

// Replaces the text in the box that Edit history opens.
export async function typeInBox(text) {
  await new Promise(requestAnimationFrame);
  const box = document.querySelector("textarea");
  box.value = text;
  box.dispatchEvent(new InputEvent("input", { bubbles: true }));
}

export async function texts(selector) {
  await new Promise(requestAnimationFrame);
  return [...document.querySelectorAll(selector)].map((element) => element.textContent);
}

// Goes to a link without loading the page again, as pasting it into an open tab does.
export function follow(link) {
  const changed = new Promise((resolve) => addEventListener("hashchange", () => resolve(), { once: true }));
  location.href = link;
  return changed;
}

export function askedNames() {
  return [...document.querySelectorAll("h2 .name")].map((name) => name.textContent);
}

// Waits for the page to start, and returns the heading of its screen.
export async function heading() {
  for (let frame = 0; frame < 600; frame++) {
    await new Promise(requestAnimationFrame);
    const found = document.querySelector("main h2");
    if (found) return found.textContent;
  }
  throw new Error(`${location.href} didn't start: ${document.body.innerText}`);
}

export async function address() {
  await new Promise(requestAnimationFrame);
  return location.href;
}

// Holds an arrow key down on an event, until it has gone as far as it can.
export async function push(name, key) {
  const event = document.querySelector(`main .event[aria-label=${name}]`);
  for (let count = 0; count < 40; count++) {
    event.dispatchEvent(new KeyboardEvent("keydown", { key, bubbles: true }));
    await new Promise((resolve) => setTimeout(resolve));
  }
}

// Each label's box takes in its outline, and any counter that spills out of it.
export function measureLabels(selector) {
  return [...document.querySelectorAll(selector)].map((diagram) => ({
    paper: diagram.getBoundingClientRect().toJSON(),
    labels: [...diagram.querySelectorAll(".stamp")].map((stamp) => {
      const boxes = [stamp, ...stamp.children].map((element) => element.getBoundingClientRect());
      const [left, top] = ["left", "top"].map((side) => Math.min(...boxes.map((box) => box[side])) - 1);
      const [right, bottom] = ["right", "bottom"].map((side) => Math.max(...boxes.map((box) => box[side])) + 1);
      return {
        name: stamp.previousElementSibling.ariaLabel,
        text: stamp.textContent,
        isVector: stamp.classList.contains("vector"),
        size: parseFloat(getComputedStyle(stamp).fontSize),
        left, top, right, bottom,
      };
    }),
  }));
}
