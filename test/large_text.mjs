#!/usr/bin/env node
// The page with the browser's font size at up to 24 pixels, which its settings call "Very large".
import assert from "node:assert/strict";
import { withTab } from "./support/chromium.mjs";

// Each piece of text inside `selector` that's cut off, or that takes scrolling sideways to read.
function textCutOff(selector) {
  const cut = [];
  const walker = document.createTreeWalker(document.querySelector(selector), NodeFilter.SHOW_TEXT);
  while (walker.nextNode()) {
    const { data, parentElement } = walker.currentNode;
    if (!data.trim() || !parentElement.checkVisibility() || parentElement.closest(".sr-only")) continue;
    const range = new Range();
    range.selectNodeContents(walker.currentNode);
    const text = range.getBoundingClientRect();
    let isWhole = text.left >= 0 && text.right <= document.documentElement.clientWidth;
    for (let holder = parentElement; holder; holder = holder.parentElement) {
      const { overflowX, overflowY } = getComputedStyle(holder), box = holder.getBoundingClientRect();
      if (overflowX !== "visible") isWhole &&= text.left >= box.left && text.right <= box.right;
      if (/hidden|clip/.test(overflowY)) isWhole &&= text.top >= box.top && text.bottom <= box.bottom;
    }
    if (!isWhole) cut.push(data);
  }
  const { scrollWidth, clientWidth } = document.documentElement;
  return scrollWidth > clientWidth ? [...cut, "(the page scrolls sideways)"] : cut;
}

function buttonsOverDiagram() {
  const diagram = document.querySelector("#diagram")?.getBoundingClientRect();
  if (!diagram) return [];
  return [...document.querySelectorAll(".paper button")].filter((button) => {
    const { left, right, top, bottom } = button.getBoundingClientRect();
    return left < diagram.right && right > diagram.left && top < diagram.bottom && bottom > diagram.top;
  }).map((button) => button.ariaLabel ?? button.textContent);
}

const faults = [];

async function expectWhole(tab, selector, screen) {
  const cut = await tab.run(textCutOff, selector);
  if (cut.length > 0) faults.push(`${screen}, these are cut off: ${cut.join(" | ")}`);
  const covering = await tab.run(buttonsOverDiagram);
  if (covering.length > 0) faults.push(`${screen}, these cover the diagram: ${covering.join(" | ")}`);
}

async function tuesdaysTally(tab) {
  await tab.visit("/?day=2");
  await tab.skipAhead();
  await tab.press("Wait 5 minutes");
  await tab.skipAhead();
  for (const fontSize of [24, 20, 16]) {
    for (const width of [1920, 1280, 1024, 390, 360, 320]) {
      await tab.setWindow(width, 720, fontSize);
      assert.deepEqual(
        await tab.run(() => [...document.querySelectorAll(".tally :is(dt, dd)")].map((part) => part.innerText)),
        ["Time", "11.40", "Turns left", "4", "Want their money", "11", "The till can pay", "2"],
      );
      await expectWhole(tab, ".tally", `In Tuesday's tally, ${width} wide with ${fontSize}px text`);
    }
  }
}

// The widths include both sides of each change of layout.
async function expectWholeAtAnySize(tab, screen) {
  for (const fontSize of [16, 18, 20, 22, 24]) {
    for (const width of [320, 359, 360, 390, 560, 561, 860, 861, 1280, 1920]) {
      await tab.setWindow(width, 720, fontSize);
      await expectWhole(tab, "body", `${screen}, ${width} wide with ${fontSize}px text`);
    }
  }
}

async function everyScreen(tab) {
  await tab.visit("/?market=999");
  await tab.skipAhead();
  await expectWholeAtAnySize(tab, "As the clerk comes out");

  await tab.press("Aunt Maud");
  await tab.press("Have a word");
  await expectWholeAtAnySize(tab, "In a conversation");

  await tab.press("Good morning, then.");
  await tab.skipAhead();
  await tab.press("Wait until noon");
  await tab.skipAhead();
  await expectWholeAtAnySize(tab, "At noon");

  await tab.press("Read the evening paper");
  await tab.press("Aunt Maud because of");
  await tab.press("What would have done it");
  await tab.until(() => document.getAnimations().length === 0);
  await expectWholeAtAnySize(tab, "In the paper");

  await tab.press("Rules");
  await expectWholeAtAnySize(tab, "In the handbook");
}

await withTab(async (tab) => {
  await tuesdaysTally(tab);
  await everyScreen(tab);
});
assert.equal(faults.length, 0, faults.join("\n"));
