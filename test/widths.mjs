#!/usr/bin/env node
// Measures the page at each width from 320 pixels up, and with its print styles. A page test can't
// tell that a select's text is cut off, or try another font.
import { linkTo, serveSite, withProfile } from "./chromium.mjs";

const kinds = ["yes_no", "choice", "rating", "ranking", "written"];

// Digits are all equally wide in a field, so no allowed figure is wider than these.
const widest = {
  title: "W".repeat(80),
  responses: 100_000,
  groups: [{ id: 0, name: "W".repeat(60), target: 100_000, frequency: 99.99, least_target: 100_000 }],
  blocks: kinds.map((kind, id) => ({ id, name: "W".repeat(60), questions: 200, kind })),
  rates: { screening: 1000, hourly_reward: 1000, minimum_reward: 1000, setup: 1000 },
  budget: 100_000_000,
};

// The largest total that there can be, with a suggestion and a slider.
const dearest = {
  ...widest,
  groups: [{ id: 0, name: "Lighthouse keepers", target: 100_000, frequency: 0.01 }],
  blocks: Array.from({ length: 40 }, (_, id) => ({ id, name: "", questions: 200, kind: "written" })),
};

// This one has a fit, a notice and each warning of empty interviews.
const everyday = {
  responses: 100_000,
  groups: [
    { id: 0, name: "Nurses", target: 20_000, frequency: 2 },
    { id: 1, name: "Women", target: 100, frequency: 50 },
  ],
  blocks: [{ id: 0, name: "", questions: 16, kind: "rating", audience: { only: [{ group: 1 }] } }],
  budget: 400_000,
};

const studies = [
  [widest, "Quote: $767,678,000.00"],
  [dearest, "Quote: $1,013,341,334,000.00"],
  [everyday, "Quote: $500,212.00"],
  [{ responses: 1000 }, "Quote: $1,400.00"],
  [{ ...everyday, responses: 1 }, "No price: see why"],
];

const range = (from, to, step) => Array.from({ length: (to - from) / step + 1 }, (_, i) => from + i * step);
const screens = [...range(320, 800, 8), ...range(832, 1408, 32), 1920];

// A5, and then A4 and Letter, upright and in landscape, less their margins.
const papers = [484, 718, 740, 980, 1047];

// The page's own font, and a wider one that stands in for other devices'.
const fonts = ["", "Verdana, 'DejaVu Sans'"];

// These two run in the page. This one lists each field whose text is wider than the room for it.
function cutOffFields() {
  return [...document.querySelectorAll("input[inputmode], select")].flatMap((field) => {
    if (!field.checkVisibility()) return [];
    const style = getComputedStyle(field);
    const probe = document.body.appendChild(document.createElement("span"));
    for (const name of ["fontFamily", "fontSize", "fontWeight", "fontVariantNumeric"]) {
      probe.style[name] = style[name];
    }
    Object.assign(probe.style, { position: "fixed", whiteSpace: "pre" });
    const text = probe.textContent = field.selectedOptions?.[0].text ?? field.value;
    const needed = probe.getBoundingClientRect().width;
    probe.remove();
    const box = field.getBoundingClientRect();
    const room = ["paddingLeft", "paddingRight", "borderLeftWidth", "borderRightWidth"]
      .reduce((left, edge) => left - parseFloat(style[edge]), box.width);
    const isOnPage = box.right <= document.documentElement.clientWidth;
    return needed <= room && isOnPage ? [] : [`"${text}" is cut off`];
  });
}

function barProblems() {
  const page = document.documentElement;
  const found = page.scrollWidth > page.clientWidth ? ["the page scrolls sideways"] : [];

  // The total is the link's last word.
  const link = document.querySelector(".running-total");
  const text = [...link.childNodes].find((node) => node.nodeType === Node.TEXT_NODE && node.length);
  const total = new Range();
  total.setStart(text, text.data.lastIndexOf(" ") + 1);
  total.setEnd(text, text.length);
  if (total.getClientRects().length !== 1) found.push("the total is split");

  const bar = link.closest("header");
  const edges = bar.getBoundingClientRect();
  const buttons = [...bar.querySelectorAll("button")].filter((it) => it.checkVisibility());
  if (buttons.length !== 3) found.push("a button is missing");
  const boxes = [total, ...buttons, bar.querySelector("h1")].map((it) => it.getBoundingClientRect());
  const isInside = (box) => box.left >= edges.left && box.right <= edges.right
    && box.top >= edges.top && box.bottom <= edges.bottom;
  const overlap = (a, b) => a.left < b.right && b.left < a.right && a.top < b.bottom && b.top < a.bottom;
  if (!boxes.slice(0, -1).every(isInside)) found.push("something spills out of the bar");
  if (boxes.some((a, i) => boxes.slice(0, i).some((b) => overlap(a, b)))) found.push("the bar's parts overlap");
  return found;
}

const site = await serveSite();
const problems = new Map();

async function measure(tab, setting) {
  for (const [media, widths] of [["screen", screens], ["print", papers]]) {
    await tab.send("Emulation.setEmulatedMedia", { media });
    for (const width of widths) {
      const size = { width, height: 800, deviceScaleFactor: 1, mobile: false };
      await tab.send("Emulation.setDeviceMetricsOverride", size);
      const found = await tab.run(cutOffFields);
      if (media === "screen") found.push(...await tab.run(barProblems));
      for (const problem of new Set(found)) {
        const key = `${problem} (${setting}, ${media})`;
        problems.set(key, [...problems.get(key) ?? [], width]);
      }
    }
  }
}

await Promise.all([false, true].map(async (hasTouch) => {
  for (const [study, inBar] of studies) {
    await withProfile(async (start) => {
      const tab = await start().newTab();
      await tab.send("Emulation.setTouchEmulationEnabled", { enabled: hasTouch });
      await tab.visit(linkTo(site, study));
      await tab.waitFor(".running-total", inBar);
      for (const font of fonts) {
        await tab.run((it) => document.documentElement.style.setProperty("--font-sans", it), font);
        await measure(tab, `${inBar}, ${hasTouch ? "touch" : "mouse"}${font && ", wide font"}`);
      }
    });
  }
}));

for (const [problem, widths] of problems) {
  console.log(`${problem} at ${widths.length} widths from ${widths[0]} to ${widths.at(-1)}`);
}
process.exit(problems.size === 0 ? 0 : 1);
