#!/usr/bin/env node
// Measures the page at each width from 320 pixels up, and with its print styles. A page test can't
// tell that a select's text is cut off, or try another font.
import { linkTo, serveSite, withProfile } from "./chromium.mjs";

const kinds = ["yes_no", "choice", "rating", "ranking", "written"];

// Digits are all equally wide in a field, so no allowed figure is wider than these.
const widest = {
  title: "W".repeat(80),
  responses: 100_000,
  groups: [{ id: 0, name: "W".repeat(60), target: 100_000, frequency: 99.99, least_target: 100_000 }],
  blocks: kinds.map((kind, id) => ({ id, name: "W".repeat(60), questions: 200, kind })),
  rates: { screening: 1000, hourly_reward: 1000, minimum_reward: 1000, setup: 1000 },
  budget: 100_000_000,
};

const range = (from, to, step) => Array.from({ length: (to - from) / step + 1 }, (_, i) => from + i * step);
const screens = [...range(320, 800, 8), ...range(832, 1408, 32), 1920];

// A5, and then A4 and Letter, upright and in landscape, less their margins.
const papers = [484, 718, 740, 980, 1047];

// The page's own font, and one that's wider than any phone's.
const fonts = ["", "Verdana, 'DejaVu Sans'"];

// This runs in the page. It lists each field whose text is wider than the room for it.
function cutOffFields() {
  return [...document.querySelectorAll("input[inputmode], select")].flatMap((field) => {
    if (!field.checkVisibility()) return [];
    const style = getComputedStyle(field);
    const probe = document.body.appendChild(document.createElement("span"));
    for (const name of ["fontFamily", "fontSize", "fontWeight", "fontVariantNumeric"]) {
      probe.style[name] = style[name];
    }
    Object.assign(probe.style, { position: "fixed", whiteSpace: "pre" });
    const text = probe.textContent = field.selectedOptions?.[0].text ?? field.value;
    const needed = probe.getBoundingClientRect().width;
    probe.remove();
    const box = field.getBoundingClientRect();
    const room = ["paddingLeft", "paddingRight", "borderLeftWidth", "borderRightWidth"]
      .reduce((left, edge) => left - parseFloat(style[edge]), box.width);
    const isOnPage = box.right <= document.documentElement.clientWidth;
    return needed <= room && isOnPage ? [] : [`"${text}" is cut off`];
  });
}

const site = await serveSite();
const problems = new Map();

async function measure(tab, setting) {
  for (const [media, widths] of [["screen", screens], ["print", papers]]) {
    await tab.send("Emulation.setEmulatedMedia", { media });
    for (const width of widths) {
      const size = { width, height: 800, deviceScaleFactor: 1, mobile: false };
      await tab.send("Emulation.setDeviceMetricsOverride", size);
      for (const problem of new Set(await tab.run(cutOffFields))) {
        const key = `${problem} (${setting}, ${media})`;
        problems.set(key, [...problems.get(key) ?? [], width]);
      }
    }
  }
}

for (const hasTouch of [false, true]) {
  await withProfile(async (start) => {
    const tab = await start().newTab();
    await tab.send("Emulation.setTouchEmulationEnabled", { enabled: hasTouch });
    await tab.visit(linkTo(site, widest));
    await tab.waitFor("#total", "$767,678,000.00");
    for (const font of fonts) {
      await tab.run((it) => document.documentElement.style.setProperty("--font-sans", it), font);
      await measure(tab, `${hasTouch ? "touch" : "mouse"}${font && ", wide font"}`);
    }
  });
}

for (const [problem, widths] of problems) {
  console.log(`${problem} at ${widths.length} widths from ${widths[0]} to ${widths.at(-1)}`);
}
process.exit(problems.size === 0 ? 0 : 1);
