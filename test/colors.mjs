#!/usr/bin/env node
// A page test sees that a joint has a class, and not how it looks. So this has `stet eval` take
// pictures of the page in Chromium, and checks the colors that tell a player something.
import assert from "node:assert/strict";
import { execFileSync } from "node:child_process";
import { readFileSync } from "node:fs";
import { inflateSync } from "node:zlib";

// Plays a fresh game, and returns the pixels of each element that matches the selector.
const look = (steps, selector) => lookAfterEach(steps, ["wait(3s)"], selector)[0];

// The same, with a look after each of the further steps.
function lookAfterEach(steps, furtherSteps, selector) {
  const line = [
    `tab = open_tab("/")`,
    `tab.store(:local, "is_muted", "true")`,
    ...steps,
    `var seen = ""`,
    ...furtherSteps.flatMap((step, i) => [
      step,
      `tab.screenshot("colors-${i}")`,
      `for b in tab.bounding_boxes(css("${selector}")) { seen.add("box ${i}: {b.x} {b.y} {b.width} {b.height};") }`,
    ]),
    `seen`,
  ].join("; ");
  const printed = execFileSync("stet", ["eval", "-v", "site/src/app.stet"], { input: line, stdio: "pipe" });
  return furtherSteps.map((_, i) => {
    const boxes = [...String(printed).matchAll(new RegExp(`box ${i}: ([\\d. ]+);`, "g"))];
    assert(boxes.length > 0, `nothing was measured:\n${printed}`);
    const picture = readPng(`tmp/screenshots/colors-${i}.png`);
    return boxes.map(([, box]) => crop(picture, ...box.split(" ").map(Math.round)));
  });
}

function crop({ rows, channels }, left, top, width, height) {
  return rows.slice(top, top + height).flatMap((row) =>
    Array.from({ length: width }, (_, x) => row.subarray((left + x) * channels, (left + x) * channels + 3)),
  );
}

// This reads just the kind of PNG that Chromium writes: 8-bit RGB or RGBA, not interlaced.
function readPng(path) {
  const file = readFileSync(path);
  const channels = { 2: 3, 6: 4 }[file[25]];
  assert(channels && file[24] === 8 && file[28] === 0, "the picture is an unexpected kind of PNG");
  const chunks = [];
  for (let at = 8; at < file.length; at += file.readUInt32BE(at) + 12) {
    if (file.toString("latin1", at + 4, at + 8) !== "IDAT") continue;
    chunks.push(file.subarray(at + 8, at + 8 + file.readUInt32BE(at)));
  }

  const bytes = inflateSync(Buffer.concat(chunks));
  const rowSize = file.readUInt32BE(16) * channels;
  const rows = [];
  for (let at = 0; at < bytes.length; at += rowSize + 1) {
    const row = bytes.subarray(at + 1, at + 1 + rowSize);
    const above = rows.at(-1) ?? [];
    for (let i = 0; i < rowSize; i++) {
      row[i] += predicted(bytes[at], row[i - channels] ?? 0, above[i] ?? 0, above[i - channels] ?? 0);
    }

    rows.push(row);
  }

  return { rows, channels };
}

function predicted(filter, left, up, corner) {
  if (filter < 4) return [0, left, up, (left + up) >> 1][filter];
  const miss = (guess) => Math.abs(left + up - corner - guess);
  return [left, up, corner].reduce((best, guess) => (miss(guess) < miss(best) ? guess : best));
}

const red = ([r, g, b]) => r > 170 && g < 60 && b < 90;
const mint = ([r, g, b]) => g > 235 && r < 185 && b > 160 && b < 210;
const gold = ([r, g, b]) => r > 220 && g > 160 && b < 110;
const blue = ([r, g, b]) => r < 160 && g > 180 && b > 220;
const near = (color) => (pixel) => color.every((part, i) => Math.abs(pixel[i] - part) < 12);
const previewFills = [[75, 63, 134], [35, 121, 77], [214, 31, 62]].map(near);
const previewFill = (pixel) => previewFills.some((isFill) => isFill(pixel));

// For each element, whether at least this share of it is the color.
const have = (elements, color, share) => elements.map((pixels) => pixels.filter(color).length >= share * pixels.length);
const buttonOf = (joint) => `css(".joint[aria-label^='${joint}:']")`;
const crack = (joint) => `tab.click(${buttonOf(joint)})`;
const hover = (joint) => `tab.hover(${buttonOf(joint)})`;
const choose = (stretch) => `tab.click("Creatures"); tab.click(css(".den .title", text: "${stretch}"))`;

// Pip's joints are listed as belly, neck and tail. They start at +2, −2 and +2, and cracking the
// belly would take the tail beyond its limit.
const joints = ".stage .joint";
const atRest = look([], joints);
assert.deepEqual(have(atRest, red, 0.02), [false, false, false], "no joint starts out red");
assert.deepEqual(have(atRest, gold, 0.03), [true, false, true], "a plus is gold");
assert.deepEqual(have(atRest, blue, 0.03), [false, true, false], "a minus is blue");

const refused = look([crack("Belly")], joints);
assert.deepEqual(have(refused, red, 0.25), [false, false, true], "the joint that would break turns red");

const previewed = look([hover("Belly")], ".coming");
assert.deepEqual(have(previewed, red, 0.25), [false, false, true], "a preview that goes too far is red");

// Over half of a preview is its fill, and the rest is its number, its border and its corners.
const crowded = look([`tab.resize(683, 650)`, choose("The Morning Stretch"), hover("Chest")], ".coming");
assert.deepEqual(have(crowded, previewFill, 0.5), [true, true, true, true, true], "no joint hides a preview of the dragon's chest");

// A tree has one bone fewer than it has joints. Each joint previews itself, and each bone is
// previewed from both ends.
for (const [stretch, size] of [["Moon Howl", 6], ["Dawn Chorus", 9], ["From the Ashes", 9], ["Fork to the Sky", 12]]) {
  const focusEach = Array.from({ length: size }, (_, i) => `tab.focus(css("${joints}:nth-of-type(${i + 1})")); wait(300ms)`);
  const previews = lookAfterEach([`tab.resize(360, 640)`, choose(stretch), `tab.hover(css("h1"))`], focusEach, ".coming");
  const readable = have(previews.flat(), previewFill, 0.5).filter(Boolean);
  assert.equal(readable.length, size + 2 * (size - 1), `every preview of ${stretch} can be read in a small window`);
}

// No creature has pure white near its bones. 8 px of a bone have about 24 pixels of it, and as many
// of its dark edge.
const white = (pixel) => pixel.every((part) => part > 250);
const ink = near([39, 23, 47]);
const lastStretches = ["First Bow", "Deep Dive", "Moon Howl", "Dawn Chorus", "From the Ashes", "The Morning Stretch"];
const openEach = lastStretches.map((stretch) => `${choose(stretch)}; tab.hover(css("h1"))`);
const bones = lookAfterEach([`tab.resize(360, 640)`], openEach, ".bone");
const standsOut = (pixels) => [white, ink].every((color) => pixels.filter(color).length >= 24);
assert.deepEqual(bones.map((own) => own.filter(standsOut).length), [2, 5, 5, 8, 8, 11], "on a phone, every bone is white with a dark edge");

const hinted = look([`tab.click("Hint")`], joints);
assert.deepEqual(have(hinted, mint, 0.05), [false, true, false], "the hinted joint glows");

const finished = look(["Tail", "Neck", "Tail"].map(crack), ".victory .star-row svg");
assert.deepEqual(have(finished, gold, 0.2), [true, true, false], "only the stars that were earned are gold");

// Opens a stretch of Aurelia's that's five cracks from her first picture.
const withLimits = (limits) => {
  const picture = [-1, 1, 1, -1, 1, 1, 1, 1, 1, 1, 2, -2];
  const start = [-1, -1, 1, 0, 3, 1, 3, 1, 2, 1, 2, -2];
  const sent = JSON.stringify({ creature: "dragon", title: "Sore", limits, picture, start });
  return `tab.visit("/#stretch=${Buffer.from(sent).toString("base64url")}")`;
};
const noneStiff = withLimits(undefined);
const twoStiff = withLimits([5, 1, 4, 2, 4, 3, 4, 3, 4, 5, 3, 3]);
const allStiff = withLimits([4, 1, 3, 2, 3, 2, 3, 2, 3, 4, 2, 2]);

// The bandages come before the joints.
const plaster = near([255, 156, 236]);
const [signs] = lookAfterEach([`tab.resize(360, 640)`], [twoStiff], `.bandage, ${joints}`);
assert.deepEqual(have(signs.slice(0, 2), plaster, 0.08), [true, true], "on a phone, each bandage shows");
const pinkJoints = have(signs.slice(2), plaster, 0.08).flatMap((isPink, joint) => (isPink ? [joint] : []));
assert.deepEqual(pinkJoints, [1, 3], "just the stiff joints are pink");

// A tag is paper or green, and a bend is gold, blue or pale.
const writing = [[253, 243, 220], [35, 121, 77], [255, 194, 75], [127, 220, 255], [222, 214, 238]].map(near);
const written = (pixels) => pixels.filter((pixel) => writing.some((isColor) => isColor(pixel))).length;
const [bare, bandaged] = lookAfterEach([`tab.resize(360, 640)`], [noneStiff, allStiff], ".stage .bend, .stage .tag");
const asClear = bandaged.map((pixels, i) => written(pixels) > 0.9 * written(bare[i]));
assert.deepEqual(asClear, Array(24).fill(true), "twelve bandages hide no bend or tag");
