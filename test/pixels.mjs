#!/usr/bin/env node
// A page test can't see color, so this takes screenshots and reads their pixels.
import assert from "node:assert";
import { execFileSync } from "node:child_process";
import { readFileSync } from "node:fs";
import { inflateSync } from "node:zlib";

// The page's clock stands still unless a step waits, so no light blinks between two screenshots.
function play(steps) {
  const start = `tab = open_tab("/"); tab.resize(1280, 800); tab.set_frame_rate(5); wait(1s)`;
  execFileSync("stet", ["eval", "site/src/app.stet"], { input: [start, ...steps].join("; ") });
}

// How bright each pixel of a screenshot is, from 0 to 255, row by row.
function brightness(name) {
  const file = readFileSync(`tmp/screenshots/${name}.png`);
  const width = file.readUInt32BE(16), height = file.readUInt32BE(20);
  const channels = { 2: 3, 6: 4 }[file[25]], stride = width * channels;
  const chunks = [];
  for (let at = 8; at < file.length; at += file.readUInt32BE(at) + 12) {
    if (file.toString("ascii", at + 4, at + 8) == "IDAT") {
      chunks.push(file.subarray(at + 8, at + 8 + file.readUInt32BE(at)));
    }
  }

  // PNG stores each byte as its difference from a guess, and each row says how it guesses.
  const stored = inflateSync(Buffer.concat(chunks)), bytes = new Uint8Array(stride * height);
  const byte = (i, y) => (i < 0 || y < 0 ? 0 : bytes[y * stride + i]);
  for (let y = 0; y < height; y++) {
    for (let i = 0; i < stride; i++) {
      const left = byte(i - channels, y), up = byte(i, y - 1), corner = byte(i - channels, y - 1);
      const miss = guess => Math.abs(left + up - corner - guess);
      const nearest = [left, up, corner].reduce((best, it) => (miss(it) < miss(best) ? it : best));
      const guess = [0, left, up, (left + up) >> 1, nearest][stored[y * (stride + 1)]];
      bytes[y * stride + i] = stored[y * (stride + 1) + 1 + i] + guess;
    }
  }

  return Array.from({ length: width * height }, (_, pixel) => {
    const at = pixel * channels;
    return (bytes[at] + bytes[at + 1] + bytes[at + 2]) / 3;
  });
}

function changedPixels(before, after) {
  return before.filter((level, pixel) => Math.abs(level - after[pixel]) > 40).length;
}

// The round begins in the top bar, goes through the valley and the map, and ends in the list.
function theFocusAlwaysShows() {
  const stops = Array.from({ length: 16 }, (_, i) => `tab-stop-${i + 1}`);
  play([
    `tab.screenshot("unfocused")`,
    ...stops.map(name => `tab.press("tab"); tab.screenshot("${name}")`),
    `expect tab.is_focused(css("[role=tree]"))`,
  ]);

  const unfocused = brightness("unfocused");
  const unseen = stops.filter(name => changedPixels(unfocused, brightness(name)) < 100);
  assert(unseen.length == 0, `the focus doesn't show in ${unseen}`);
}

function aBlinkCanBeSeen() {
  const until = count =>
    `expect becomes_true(5s, () => tab.count(css("[data-tent=cedar] .lit")) == ${count})`;
  play([
    `tab.click(css("[data-tent=cedar] .target")); wait(2s)`,
    `${until(1)}; tab.screenshot("lit")`,
    `${until(0)}; tab.screenshot("dark")`,
  ]);

  // The light is in the middle of the valley's pane.
  const lens = 421 * 1280 + 409;
  const lit = brightness("lit")[lens], dark = brightness("dark")[lens];
  assert(lit > 240 && dark < 140, `the light's brightness is ${lit} when lit, and ${dark} when dark`);
}

// Dipper is dragged along the right of the list, so its label is out of the strip that's compared.
function onlyTheRowThatWouldTakeADropIsOutlined() {
  const row = name => `css("[role=treeitem]:has([data-version=${name}])")`;
  const points = [
    ["own-row", "dipper", 18], ["under-the-list", "dipper", 45], ["over-the-list", "acorn", -2],
    ["middle", "birch", 18], ["top", "birch", 2], ["bottom", "birch", 33],
  ];
  play([
    `tab.click("Look at Acorn"); wait(20s)`,
    `tab.press_in(css("[role=tree]"), "enter"); tab.screenshot("drag-not-begun")`,
    `tab.point_at(${row("dipper")}, 300.0, 18.0); tab.pointer_down()`,
    ...points.map(([shot, name, y]) =>
      `tab.point_at(${row(name)}, 380.0, ${y}.0); tab.screenshot("drag-${shot}")`),
  ]);

  const strip = shot =>
    brightness(`drag-${shot}`).filter((_, pixel) => pixel % 1280 > 825 && pixel % 1280 < 1100);
  const differ = (one, other) => changedPixels(strip(one), strip(other)) > 0;
  assert(differ("own-row", "middle"), "the row under the pointer has no outline");
  for (const shot of ["top", "bottom"]) {
    assert(!differ("middle", shot), `a row's ${shot} isn't outlined as its middle is`);
  }

  for (const shot of ["under-the-list", "over-the-list"]) {
    assert(!differ("own-row", shot), `a drop is offered ${shot}`);
  }

  // Acorn is chosen and has the keys. Any ring round a row crosses this column of the paper.
  const isRinged = shot =>
    brightness(`drag-${shot}`).some((level, at) =>
      at % 1280 == 836 && at > 365 * 1280 && at < 505 * 1280 && level < 150);
  assert(isRinged("not-begun") && isRinged("middle"), "no ring crosses that column");
  assert(!isRinged("own-row"), "the chosen row is outlined during a drag");
}

theFocusAlwaysShows();
onlyTheRowThatWouldTakeADropIsOutlined();
aBlinkCanBeSeen();
