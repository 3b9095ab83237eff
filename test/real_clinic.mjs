// For scripts that need what a scene can't give: the built server, and Chromium with a real profile.
import { spawn, spawnSync } from "node:child_process";
import { once } from "node:events";
import { mkdtempSync, rmSync, writeFileSync } from "node:fs";
import { join, resolve } from "node:path";
import { setTimeout as sleep } from "node:timers/promises";

const { PROGRAM, CHROME, CHROME_PATH, SKIP_FILE } = process.env;
export const site = process.env.URL;
export const password = "a-password";

const chromium = [CHROME, CHROME_PATH, "chromium", "chromium-browser", "google-chrome"]
  .find(name => name && spawnSync(name, ["--version"]).status === 0);
if (!chromium) {
  writeFileSync(SKIP_FILE, "Chromium wasn't found");
  process.exit(0);
}

const folder = resolve(mkdtempSync("clinic-"));
const children = [];
process.on("exit", () => {
  for (const child of children) child.kill("SIGKILL");
  rmSync(folder, { recursive: true, force: true, maxRetries: 10 });
});
process.on("SIGTERM", () => process.exit(1));

// Returns the first truthy value that `look` gives. A page that's between documents can't be asked.
export async function until(what, look) {
  let cause;
  for (const end = Date.now() + 60_000; Date.now() < end; await sleep(50)) {
    try {
      const found = await look();
      if (found) return found;
    } catch (error) {
      cause = error;
    }
  }
  throw new Error(`gave up waiting for ${what}`, { cause });
}

// Starts the server with settings that are written as in a shell. Returns a function that gives all
// that it has printed.
export async function startByCommand(settings) {
  const child = spawn("sh", ["-c", `exec env ${settings} "$PROGRAM" 2>&1`], { env: { ...process.env, TMPDIR: folder } });
  children.push(child);
  let printed = "";
  child.stdout.setEncoding("utf8").on("data", chunk => printed += chunk);
  await until("the server", async () => (await fetch(`${site}/healthz`)).ok);
  return () => printed;
}

// Starts the server with Dan, Ortiz and Nguyen. Returns the cases' ids, and `call`, which calls an
// export as Dan.
export async function startClinic() {
  const settings = { ADMIN_EMAIL: "dan@example.com", ADMIN_PASSWORD: password, SMTP: "log", TZ: "UTC" };
  const env = { ...process.env, ...settings, DATA: join(folder, "data") };
  children.push(spawn(PROGRAM, { env, stdio: "ignore" }));
  await until("the server", async () => (await fetch(`${site}/healthz`)).ok);

  let cookie = "";
  async function call(name, args = {}) {
    const headers = { "content-type": "application/json", cookie };
    const reply = await fetch(`${site}/_calls/${name}`, { method: "POST", headers, body: JSON.stringify(args) });
    if (!reply.ok) throw new Error(`${name}: ${await reply.text()}`);
    cookie ||= reply.headers.getSetCookie().map(line => line.split(";")[0]).join("; ");
    return reply.json();
  }

  async function open(title, names) {
    for (const [seat, name] of names.entries()) {
      await call("people/invite", { name, email: `${name.toLowerCase()}@example.com`, role: seat < 2 ? "student" : "lawyer" });
    }
    const everyone = await call("people/list");
    const [first_student, second_student, supervisor] = names.map(name => everyone.find(it => it.name === name).id);
    return call("manage/open", { setup: { details: { title }, team: { first_student, second_student, supervisor } } });
  }

  await call("account/sign_in", { email: settings.ADMIN_EMAIL, password });
  const Ortiz = await open("Ortiz", ["Ana", "Ben", "Sam"]);
  const Nguyen = await open("Nguyen", ["Cy", "Di", "Tom"]);
  return { call, ids: { Ortiz, Nguyen } };
}

// Starts Chromium with a fresh profile, and drives its tab by the DevTools protocol.
export async function startBrowser() {
  const profile = mkdtempSync(join(folder, "profile-"));
  const flags = ["--headless", "--no-sandbox", "--no-first-run", "--disable-background-networking", "--lang=en-US"];
  const child = spawn(
    chromium,
    [...flags, "--window-size=1280,1000", "--remote-debugging-pipe", `--user-data-dir=${profile}`, "about:blank"],
    { stdio: ["ignore", "ignore", "ignore", "pipe", "pipe"] },
  );
  children.push(child);

  const waiting = new Map(), listeners = new Map();
  let lastId = 0, unread = "", sessionId;
  child.stdio[4].setEncoding("utf8").on("data", chunk => {
    const messages = (unread + chunk).split("\0");
    unread = messages.pop();
    for (const message of messages.map(text => JSON.parse(text))) {
      waiting.get(message.id)?.(message);
      listeners.get(message.method)?.(message.params);
    }
  });

  async function send(method, params = {}) {
    const id = ++lastId;
    child.stdio[3].write(JSON.stringify({ id, method, params, sessionId }) + "\0");
    const { result, error } = await new Promise(resolve => waiting.set(id, resolve));
    if (error) throw new Error(`${method}: ${error.message}`);
    return result;
  }

  const { targetId } = await until("a tab", async () => (await send("Target.getTargets")).targetInfos.find(it => it.type === "page"));
  ({ sessionId } = await send("Target.attachToTarget", { targetId, flatten: true }));

  // Runs a function in the page.
  async function run(inPage, ...args) {
    const expression = `(${inPage})(...${JSON.stringify(args)})`;
    return (await send("Runtime.evaluate", { expression, returnByValue: true })).result.value;
  }

  // Clicks the control that has this label, once it can be reached. It waits first, since the page
  // drops what could be half of a double click.
  async function click(label) {
    await sleep(750);
    const point = await until(label, () => run(label => {
      for (const control of document.querySelectorAll("a, button, input, textarea, [role=menuitem]")) {
        const names = [control.ariaLabel, control.labels?.[0]?.textContent, control.placeholder, control.textContent];
        if (!names.some(name => name?.trim() === label)) continue;
        control.scrollIntoView({ block: "nearest" });
        const box = control.getBoundingClientRect(), x = box.x + 15, y = box.y + box.height / 2;
        if (control.contains(document.elementFromPoint(x, y))) return { x, y };
      }
    }, label));
    for (const type of ["mousePressed", "mouseReleased"]) {
      await send("Input.dispatchMouseEvent", { type, ...point, button: "left", clickCount: 1 });
    }
  }

  // Replaces what's in a field, a key at a time. A date is typed as MMDDYYYY.
  async function type(label, text) {
    await click(label);
    await run(() => document.activeElement.select());
    for (const key of text) {
      await send("Input.dispatchKeyEvent", { type: "keyDown", key, text: key });
      await send("Input.dispatchKeyEvent", { type: "keyUp", key });
    }
  }

  // Chooses the option that begins with this name.
  const choose = (label, name) => until(label, () => run((label, name) => {
    const select = [...document.querySelectorAll("select")].find(it => it.labels[0]?.textContent.startsWith(label));
    select.value = [...select.options].find(it => it.text.startsWith(name)).value;
    for (const event of ["input", "change"]) select.dispatchEvent(new Event(event, { bubbles: true }));
    return true;
  }, label, name));

  const sees = text => until(text, () => run(text => document.body.innerText.includes(text), text));

  async function signIn(email) {
    await send("Page.navigate", { url: site });
    await type("Email", email);
    await type("Password", password);
    await click("Sign in");
    await sees("Check-in");
  }

  async function quit() {
    sessionId = undefined;
    send("Browser.close");
    await once(child, "exit");
  }

  const on = (event, listener) => listeners.set(event, listener);
  return { profile, send, on, run, click, type, choose, sees, signIn, quit };
}
