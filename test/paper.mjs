#!/usr/bin/env node
// Prints sheets and families' pages, and reads the paper back. A page test can't split a page into
// sheets, which is where things get lost.
import { mkdirSync, writeFileSync } from "node:fs";
import { withPage } from "./support/chromium.mjs";
import { textRuns } from "./support/pdf.mjs";

const papers = { Letter: [8.5, 11], A4: [8.27, 11.69] };
const countries = "US CA MX BR EP GB DE FR IT ES NL CH SE FI CN KR IN AU NZ ZA".split(" ");
const pct = "PCT/US2019/026513";

function sail(number, earlier, deadline = "Fee @ 2027-09-01") {
  return `${number},Sail,Acme,,granted,2020-10-01,${earlier},${deadline}`;
}

function nationals(count) {
  const rows = countries.slice(-count).map(it => sail(`${it} 2020100`, pct, it == "ZA" ? "Reply @ 2027-01-20" : undefined));
  return [`${pct},Sail,Acme,,expired,2019-04-01,,`, ...rows];
}

function chain(count) {
  return Array.from({ length: count }, (_, at) => sail(`US ${16000100 + at}`, at ? `US ${16000099 + at}` : ""));
}

// A family whose tree has this many columns and rows, and whose filings have `fees` overdue fees.
function shaped(columns, rows, fees = 1) {
  const number = (column, row) => `US ${columns}-${rows}-${fees}/${10 + column},${100 + row}`;
  const deadlines = Array.from({ length: fees }, (_, at) => `Fee ${at} @ ${1900 + at}-01-01`).join("; ");
  const trunk = Array.from({ length: columns - 1 }, (_, column) => [column, 0]);
  const leaves = Array.from({ length: rows }, (_, row) => [columns - 1, row]);
  return [...trunk, ...leaves].map(([column, row]) =>
    sail(`"${number(column, row)}"`, column ? `"${number(column - 1, 0)}"` : "", deadlines));
}

const squeezed = text => text.replace(/\s/g, "");

// What the screen shows, from top to bottom. A tree's cards are one group, since they're side by side.
// A card cuts a long number short, but paper has to have all of it.
function groupsOnScreen() {
  const numbers = JSON.parse(localStorage.docket ?? "{}").text?.match(/^[^,]+/gm);
  const whole = text => text.replace(/^(.*)…/, (_, start) => numbers.find(it => it.startsWith(start)));
  return [...document.querySelectorAll("article h2, .board, .dues li, section > h2, .deadlines > div")].map(it =>
    (it.matches(".board") ? [...it.querySelectorAll(".node")] : [it]).map(part => whole(part.textContent)));
}

// The phrases that aren't on the paper, begin in less than 5 points, or lie over the group before.
function lostFrom(pdf, groups) {
  const runs = textRuns(pdf).filter(run => run.x > 0 && run.y > 0);
  const text = runs.map(run => squeezed(run.text)).join("");
  const runAt = runs.flatMap(run => Array(squeezed(run.text).length).fill(run));
  const depth = run => run.sheet * 1000 - run.y;
  const lost = [];
  let reached = -Infinity;
  for (const group of groups) {
    const above = reached;
    for (const phrase of group) {
      let at = text.indexOf(squeezed(phrase));
      while (at >= 0 && (runAt[at].size < 5 || depth(runAt[at]) <= above)) at = text.indexOf(squeezed(phrase), at + 1);
      if (at < 0) lost.push(phrase);
      else reached = Math.max(reached, depth(runAt[at]));
    }
  }

  return lost;
}

// `count` is how many cards the screen should have. A failed print is kept, and so is each with KEEP=1.
async function expectPrinted(page, name, count) {
  const cards = await page.run(() => document.querySelectorAll(".node").length);
  if (cards != count) throw new Error(`${name}: the screen has ${cards} cards, and not ${count}`);
  const groups = await page.run(groupsOnScreen);
  for (const [paper, size] of Object.entries(papers)) {
    const pdf = await page.print(...size), lost = lostFrom(pdf, groups), path = `tmp/paper/${name}, ${paper}.pdf`;
    if (lost.length > 0 || process.env.KEEP) {
      mkdirSync("tmp/paper", { recursive: true });
      writeFileSync(path, pdf);
    }

    if (lost.length > 0) {
      console.error(`${path} has lost: ${lost.join(" | ")}`);
      process.exitCode = 1;
    }
  }
}

// Lists the rows' families and then Keel, and prints Acme's sheet. `unrecorded` links have no row.
async function expectSheet(page, name, rows, unrecorded = 0, ask = "none.JP") {
  const keel = "US 17300001,Keel,Acme,,granted,2021-01-01,,Fee @ 2027-10-01";
  const text = ["Number,Title,Client,Kind,Status,Filed,Earlier,Deadlines", ...rows, keel].join("\n");
  await page.run(docket => {
    localStorage.clear();
    localStorage.setItem("docket", docket);
  }, JSON.stringify({ name: "mine.csv", text }));
  await page.visit(`/?ask=${ask}`, "#matches");
  await page.click("#matches header button");
  await page.visit("/list", "article .node");
  await expectPrinted(page, `${name}, sheet`, rows.length + unrecorded + 1);
}

// The same for one family, and then its own page.
async function expectFamily(page, name, rows, unrecorded = 0) {
  await expectSheet(page, name, rows, unrecorded);
  await page.visit(`/families/${rows[0].split(",Sail")[0].replace(/\W/g, "").toUpperCase()}?ask=none.JP`, ".node");
  await expectPrinted(page, `${name}, page`, rows.length + unrecorded);
}

await withPage(process.env.SITE, async page => {
  await page.visit("/", "#matches");
  await page.click("[aria-label='List Bubble curtain for quiet pile driving']");
  await page.visit("/list", "article .node");
  for (const _ of [1, 2]) await page.click("[aria-label='Zoom in']");
  await page.waitFor("[aria-label='Show all']:not(:disabled, [aria-disabled=true])");
  await new Promise(done => setTimeout(done, 1000));
  await expectPrinted(page, "zoomed", 6);

  // The sample's widest tree, whose table has kinds and long links too.
  await page.visit("/families/US63346876", ".node");
  await expectPrinted(page, "sample page", await page.run(() => document.querySelectorAll(".node").length));

  await expectFamily(page, "20 nationals", nationals(20));
  await expectFamily(page, "9 nationals", nationals(9));
  await expectFamily(page, "12 continuations", chain(13));

  // Whatever a tree's shape, and wherever on a sheet of paper it falls, nothing on screen is lost.
  for (const columns of [2, 3, 4, 5, 6, 7]) {
    const rows = Array.from({ length: 16 }, (_, at) => shaped(columns, at + 1));
    await expectSheet(page, `${columns} columns`, rows.flat());
  }

  const gaps = "none.AR.BD.CL.CO.EG.ID.IL.MY.PE.PH.PK.SG.TH.TR.TW.UA.VN.AE.KE.MA.NG.SA";
  await expectSheet(page, "many gaps", [6, 9, 13, 20].flatMap(rows => shaped(2, rows)), 0, gaps);

  for (const [columns, rows, fees] of [[5, 6, 1], [5, 13, 1], [2, 90, 1], [30, 2, 1], [2, 2, 70]]) {
    await expectFamily(page, `${columns} by ${rows} with ${fees} fees`, shaped(columns, rows, fees));
  }

  await expectFamily(page, "a long number", [sail("IT MI2010A001234 (divisional)", "")]);
  await expectFamily(page, "no row and no date", [...nationals(20).slice(1), sail("SG 1", pct, "Reply")], 1);
});
