#!/usr/bin/env node
// Dan presses "Follow up" on two rows while replies take seconds. A scene can't hold them that long,
// since it lets the page's second try through.
import assert from "node:assert/strict";
import { setTimeout as sleep } from "node:timers/promises";
import { startBrowser, startClinic, until } from "./real_clinic.mjs";

const { call, ids } = await startClinic();
const [year, month, day] = new Date(Date.now() + 7 * 86_400_000).toISOString().split(/[-T]/);

// `delays` has the seconds that each case's replies take.
async function followUp(delays) {
  const tab = await startBrowser();
  const form = () => tab.run(() => [...document.querySelectorAll("dialog h2, .listed li")].map(it => it.textContent));
  await tab.signIn("dan@example.com");
  await tab.sees("Nguyen");
  tab.on("Fetch.requestPaused", async ({ requestId, request }) => {
    await sleep(1000 * (request.postData.includes(ids.Ortiz) ? delays.Ortiz : delays.Nguyen));
    await tab.send("Fetch.continueRequest", { requestId }).catch(() => {}); // The page may have dropped it.
  });
  await tab.send("Fetch.enable", { patterns: [{ urlPattern: "*/review_of*", requestStage: "Response" }] });

  // Ortiz's row is the first. The page times these, so that a busy machine can't stretch the gap.
  await tab.run(() => {
    const [ortiz, nguyen] = document.querySelectorAll(".entry button");
    ortiz.click();
    setTimeout(() => document.querySelector("dialog") || nguyen.click(), 2000);
  });
  const opened = await until("a form", async () => (await form()).length && form());
  const note = `${opened[0]}, with delays of ${Object.values(delays)}`;
  await tab.type("What was done", note);
  await tab.type("Look again on", month + day + year);
  await sleep(10_000);
  assert.deepEqual(await form(), opened);
  await tab.click("Save follow-up");
  await tab.sees("Your follow-up is saved.");

  for (const [title, case_id] of Object.entries(ids)) {
    const history = JSON.stringify(await call("answers/history", { case_id, count: 10 }));
    assert.equal(history.includes(note), opened[0] === `Follow up on ${title}`);
  }

  const other = Object.keys(ids).find(title => !opened[0].endsWith(title));
  await tab.click(`Follow up on ${other}`);
  await tab.sees(`Follow up on ${other}`);
  assert.deepEqual(await tab.run(() => [...new FormData(document.querySelector("dialog form")).values()]), ["", ""]);
  await tab.quit();
}

await Promise.all([followUp({ Ortiz: 3, Nguyen: 3 }), followUp({ Ortiz: 5, Nguyen: 0 })]);
process.exit(0);
