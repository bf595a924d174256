// What the scripts share, to start the built server and call it as its admin.
import assert from "node:assert/strict";
import { spawn } from "node:child_process";
import { setTimeout as sleep } from "node:timers/promises";

const { PROGRAM, URL } = process.env;
const admin = { email: "admin@example.com", password: "a-password" };
let cookie = "";

export async function call(name, args = {}) {
  const reply = await fetch(`${URL}/_calls/${name}`, {
    method: "POST",
    headers: {
      "content-type": "application/json",
      "idempotency-key": crypto.randomUUID(),
      origin: URL,
      cookie,
    },
    body: JSON.stringify(args),
  });
  const body = await reply.text();
  assert(reply.ok, `${name}: ${reply.status} ${body}`);
  cookie ||= reply.headers.getSetCookie().map((line) => line.split(";")[0]).join("; ");
  return body && JSON.parse(body);
}

async function waitForServer() {
  for (let tries = 0; tries < 300; tries++) {
    if (await fetch(`${URL}/healthz`).then((reply) => reply.ok, () => false)) return;
    await sleep(100);
  }
  assert.fail("the server didn't start");
}

export async function openSitting(day, count) {
  const [reporter] = await call("rota/reporters");
  const timing = { starts: "14:30", minutes: 5, count };
  await call("sittings/open", { day, title: "House of Assembly" });
  await call("rota/extend", { day, first: 1, reporter_ids: [reporter.id], timing });
}

export async function fileTurn(day, number, text) {
  await call("turns/write", { day, number, text: { was: "", now: text }, step: "file" });
}

// Takes the best of three tries, since the machine may be busy.
export async function callWithin(milliseconds, name, args) {
  const times = [];
  while (times.length < 3) {
    const start = performance.now();
    const reply = await call(name, args);
    times.push(performance.now() - start);
    if (times.at(-1) < milliseconds) return reply;
  }
  assert.fail(`${name} took ${times.map(Math.round).join(", ")} ms`);
}

export async function withServer(check) {
  const env = { ...process.env, ADMIN_EMAIL: admin.email, ADMIN_PASSWORD: admin.password };
  const server = spawn(PROGRAM, { env, stdio: "ignore", timeout: 120_000 });
  try {
    await waitForServer();
    await call("account/sign_in", admin);
    await check();
  } finally {
    server.kill();
  }
}
