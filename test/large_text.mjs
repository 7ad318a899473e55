#!/usr/bin/env node
// With a large font set in the browser, every button and its words fit an upright phone's width.
import assert from "node:assert/strict";
import { withPage } from "./chromium.mjs";

// This runs in the page. It returns what's wrong with the dialog on top, or else with the page.
function faults() {
  const scope = [...document.querySelectorAll("dialog[open]")].at(-1) ?? document.querySelector("main");
  const name = (element) => `"${(element.ariaLabel ?? element.textContent).trim().slice(0, 30)}"`;
  const isWithin = (box, outer) => box.left >= outer.left - 0.5 && box.right <= outer.right + 0.5;
  const found = [];

  // A box has to be on the screen, and inside each button or card that it belongs to. A joint's tag
  // hangs outside its button.
  function checkFit(element, box) {
    if (!isWithin(box, { left: 0, right: innerWidth })) return found.push(`${name(element)} is off the screen`);
    for (let outer = element; scope.contains(outer); outer = outer.parentElement) {
      const isFrame = outer.matches("button:not(.joint), .title, .panel, .bubble, .den, .example, .toast, dialog");
      if (isFrame && !isWithin(box, outer.getBoundingClientRect())) return found.push(`${name(element)} sticks out`);
    }
  }

  for (const element of scope.querySelectorAll("button, button > svg, .star-row, input, textarea")) {
    if (element.checkVisibility()) checkFit(element.closest("button") ?? element, element.getBoundingClientRect());
  }

  const lines = [];
  const texts = document.createTreeWalker(scope, NodeFilter.SHOW_TEXT);
  for (let text; (text = texts.nextNode()); ) {
    const element = text.parentElement;
    if (!element.checkVisibility() || element.closest("svg, .sr-only")) continue;
    for (const word of text.data.matchAll(/\S+/g)) {
      const range = new Range();
      range.setStart(text, word.index);
      range.setEnd(text, word.index + word[0].length);
      for (const box of range.getClientRects()) {
        checkFit(element, box);
        const label = element.closest("button, dt, dd, h1, h2, h3, p, label, figcaption");
        if (label && !element.closest(".stage, .toasts, .not-saved")) lines.push({ label, box });
      }
    }
  }

  // Words on one line are at least 6 px apart, unless they're of the same label.
  const middle = (box) => (box.top + box.bottom) / 2;
  for (const [i, one] of lines.entries()) {
    for (const other of lines.slice(i + 1)) {
      const isLevel = Math.abs(middle(one.box) - middle(other.box)) < Math.min(one.box.height, other.box.height) / 2;
      const gap = Math.max(one.box.left - other.box.right, other.box.left - one.box.right);
      if (one.label !== other.label && isLevel && gap < 6) found.push(`${name(one.label)} runs into ${name(other.label)}`);
    }
  }

  return [...new Set(found)];
}

// This runs in the page too. A joint's numbers go by the drawing's size, and not by the font.
function textSizes() {
  const hasWords = (element) => [...element.childNodes].some((node) => node instanceof Text && node.data.trim());
  return [...document.querySelectorAll("main *:not(svg *, .stage *, .joint *)")]
    .filter(hasWords)
    .map((element) => [element.textContent.slice(0, 30), parseFloat(getComputedStyle(element).fontSize)]);
}

// The layout changes where a phone is 22.5 times as wide as the font, so some are just either side.
const smallest = { width: 360, height: 640 };
const largestText = { ...smallest, font: 24 };
const phones = [
  ...[16, 17, 18, 20, 22, 24].map((font) => ({ ...smallest, font })),
  ...[17, 18, 24].map((font) => ({ width: 390, height: 844, font })),
  ...[19, 20, 24].map((font) => ({ width: 430, height: 932, font })),
  ...[480, 539, 540, 600].map((width) => ({ width, height: 960, font: 24 })),
];

await withPage(async (page) => {
  const found = [];

  // `sign` is something that only this screen shows.
  async function look(screen, sign, onPhones = phones) {
    await page.show({ ...smallest, font: 16 });
    assert(await page.run((sign) => document.querySelector(sign) !== null, sign), `${screen} isn't showing`);
    const usualSizes = await page.run(textSizes);
    for (const phone of onPhones) {
      await page.show(phone);
      const scale = phone.font / 16;
      const shrunk = (await page.run(textSizes)).filter(([, size], i) => size < usualSizes[i][1] * scale - 0.1);
      const all = [...(await page.run(faults)), ...shrunk.map(([words]) => `"${words}" is too small`)];
      found.push(...all.map((fault) => `${screen}, ${phone.width} px wide, font ${phone.font}: ${fault}`));
    }
  }

  await page.press("Sound");
  await look("the first stretch", ".joint");
  await page.press("Belly:");
  await look("a refusal", ".hurt");
  await page.press("How to play");
  await look("the help", ".help");

  await page.press("Close", "Creatures", "Make your own for Pip", "Kink it up", "Tail:");
  await look("kinking", ".kinking");
  await page.press("Save");
  await look("an own stretch", ".share");

  await page.press("Creatures", "Make your own for Aurelia", "Upper prong:", "Stiffen");
  await look("posing", ".posing-card");
  await page.press("Loosen", "Kink it up", "Right wrist:", "Nape:", "Left elbow:", "Right elbow:", "Left wrist:", "Lower prong:");
  await page.press("Upper prong:", "Hips:", "Chest:", "Fork:", "Tail:", "Right elbow:", "Upper prong:", "Left elbow:", "Fork:", "Right wrist:");
  await look("a par over 14", ".readiness:not(.ready)");

  await page.run(() => {
    const sent = { creature: "hatchling", title: "W".repeat(30), picture: [1, 1, 1], start: [-2, 1, 3] };
    location.hash = `stretch=${btoa(JSON.stringify(sent)).replaceAll("=", "")}`;
    return new Promise((resolve) => addEventListener("hashchange", resolve));
  });
  await page.show(largestText);
  await page.press("Hint");
  await look("a long title", ".share");
  await page.press("Creatures");
  await look("the list", ".own .under-way");
  await page.press("Delete W");
  await look("Delete's question", ".confirm");
  await page.press("Cancel", "Make your own for Pip");
  await look("Make your own's question", ".confirm");
  await page.press("No, keep it", "Close");

  await page.run(() => {
    navigator.clipboard.writeText = navigator.clipboard.write = () => Promise.reject(new Error("refused"));
    document.execCommand = () => false;
  });
  await page.press("Copy link");
  await look("a link to copy by hand", ".by-hand");
  await page.press("Close");

  await page.run(() => {
    const species = ["hatchling", "serpent", "fox", "hydra", "firebird", "dragon"];
    const best = species.flatMap((one) => [1, 2, 3, 4].map((number) => [`${one}-${number}`, 3]));
    localStorage.progress = JSON.stringify({ best: Object.fromEntries(best), last_opened: "" });
  });
  await page.press("Creatures");
  const titles = await page.run(() => [...document.querySelectorAll("div.choices .title")].map((one) => one.textContent));
  assert.equal(titles.length, 24);
  for (const title of titles) {
    await page.press(title, "Hint");
    await look(title, ".hinted", [largestText]);
    await page.press("Creatures");
  }

  assert.equal(await page.run(() => document.querySelector(".total").textContent), "72/72");
  await look("the list, with every star", ".den.up");
  await page.press("Close");
  for (let crack = 0; crack < 12; crack++) {
    await page.press("Hint");
    await page.press(await page.run(() => document.querySelector(".hinted").ariaLabel));
  }

  await look("a finish", ".victory");

  await page.run(() => {
    Storage.prototype.setItem = () => { throw new DOMException("full", "QuotaExceededError") };
    location.hash = "stretch=damaged";
  });
  await page.press("Restart", "Hint");
  await look("the notices", "main:has(.toast) .not-saved");

  if (found.length > 0) {
    console.error(found.join("\n"));
    process.exitCode = 1;
  }
});
