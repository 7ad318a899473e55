#!/usr/bin/env node
// With a large font set in the browser, every button and its words fit an upright phone's width.
import assert from "node:assert/strict";
import { withPage } from "./chromium.mjs";

// This runs in the page. It returns what's wrong with the dialog on top, or else with the page.
function faults() {
  const scope = [...document.querySelectorAll("dialog[open]")].at(-1) ?? document.querySelector("main");
  const name = (element) => `"${(element.ariaLabel ?? element.textContent).trim().slice(0, 30)}"`;
  const isWithin = (box, outer) => box.left >= outer.left - 0.5 && box.right <= outer.right + 0.5;
  const found = [];

  // A box has to be on the screen, and inside each button or card that it belongs to. A joint's tag
  // hangs outside its button.
  function checkFit(element, box) {
    if (!isWithin(box, { left: 0, right: innerWidth })) return found.push(`${name(element)} is off the screen`);
    for (let outer = element; scope.contains(outer); outer = outer.parentElement) {
      const isFrame = outer.matches("button:not(.joint), .title, .panel, .bubble, .den, .example, .toast, dialog");
      if (isFrame && !isWithin(box, outer.getBoundingClientRect())) return found.push(`${name(element)} sticks out`);
    }
  }

  for (const element of scope.querySelectorAll("button, button > svg, .star-row, input, textarea")) {
    if (element.checkVisibility()) checkFit(element.closest("button") ?? element, element.getBoundingClientRect());
  }

  const lines = [];
  const texts = document.createTreeWalker(scope, NodeFilter.SHOW_TEXT);
  for (let text; (text = texts.nextNode()); ) {
    const element = text.parentElement;
    if (!element.checkVisibility() || element.closest("svg, .sr-only")) continue;
    for (const word of text.data.matchAll(/\S+/g)) {
      const range = new Range();
      range.setStart(text, word.index);
      range.setEnd(text, word.index + word[0].length);
      for (const box of range.getClientRects()) {
        checkFit(element, box);
        const label = element.closest("button, dt, dd, h1, h2, h3, p, label, figcaption");
        if (label && !element.closest(".stage, .toasts, .not-saved")) lines.push({ label, box });
      }
    }
  }

  // Words on one line are at least 6 px apart, unless they're of the same label.
  const middle = (box) => (box.top + box.bottom) / 2;
  for (const [i, one] of lines.entries()) {
    for (const other of lines.slice(i + 1)) {
      const isLevel = Math.abs(middle(one.box) - middle(other.box)) < Math.min(one.box.height, other.box.height) / 2;
      const gap = Math.max(one.box.left - other.box.right, other.box.left - one.box.right);
      if (one.label !== other.label && isLevel && gap < 6) found.push(`${name(one.label)} runs into ${name(other.label)}`);
    }
  }

  return [...new Set(found)];
}

const phones = [{ width: 360, height: 640, font: 24 }];

await withPage(async (page) => {
  const found = [];
  async function look(screen) {
    for (const phone of phones) {
      await page.show(phone);
      assert.equal(await page.run(() => getComputedStyle(document.documentElement).fontSize), `${phone.font}px`);
      for (const fault of await page.run(faults)) found.push(`${screen}, ${phone.width} px wide, font ${phone.font}: ${fault}`);
    }
  }

  await page.press("Sound", "Creatures", "Make your own for Pip", "Kink it up", "Tail:");
  await look("kinking");
  await page.press("Save");
  await look("an own stretch");
  await page.press("Creatures");
  await look("the list");

  await page.run(() => {
    const species = ["hatchling", "serpent", "fox", "hydra", "firebird", "dragon"];
    const best = species.flatMap((one) => [1, 2, 3, 4].map((number) => [`${one}-${number}`, 3]));
    localStorage.progress = JSON.stringify({ best: Object.fromEntries(best), last_opened: "" });
  });
  await page.press("Chin Up");
  assert.equal(await page.run(() => document.querySelector(".total").textContent), "72/72");
  await look("a set stretch, with every star");

  assert(found.length === 0, found.join("\n"));
});
