#!/usr/bin/env node
// Puts 650 members and 100 sittings of 1,000 paragraphs through the built server, and times what
// the public opens. The Speaker has two fifths of the speeches, and so the longest list of them.
import assert from "node:assert/strict";
import { call, callWithin, fileTurn, openSitting, withServer } from "./server.mjs";

const [memberCount, dayCount, paragraphCount, paragraphsPerTurn] = [650, 100, 1_000, 200];
const dateOf = (n) => new Date(Date.UTC(2027, 2, 1 + n)).toISOString().slice(0, 10);
const speechCounts = new Map();
const earliestDays = new Map();

function paragraph(dayIndex, n) {
  const words = Array.from({ length: 8 }, (_, k) => `w${(n * 8 + k).toString(36)}`);
  const said = `${words.join(" ")} day${dayIndex}point${n}.`;
  if (n % 100 === 0) return `# Bill ${n}`;
  if (n % 100 === 50) return "[Interruption.]";
  if (n % 6 === 0) return said;
  const member = n % 5 < 2 ? 0 : 1 + ((dayIndex * paragraphCount + n) % (memberCount - 1));
  const name = `Member ${member}`;
  speechCounts.set(name, (speechCounts.get(name) ?? 0) + 1);
  if (!earliestDays.has(name)) earliestDays.set(name, dateOf(dayIndex));
  return `${member === 0 ? "The Speaker" : `Ms Number${member}`}: ${said}`;
}

async function publishDay(dayIndex) {
  const day = dateOf(dayIndex);
  const lines = Array.from({ length: paragraphCount }, (_, n) => paragraph(dayIndex, n));
  const count = paragraphCount / paragraphsPerTurn;
  await openSitting(day, count);
  for (let number = 1; number <= count; number++) {
    const first = Math.max(0, (number - 1) * paragraphsPerTurn - 1);
    const text = lines.slice(first, number * paragraphsPerTurn).join("\n");
    await fileTurn(day, number, text);
    await call("review/approve", { day, number, seen: text });
  }

  await call("sittings/close", { day });
}

await withServer(async () => {
  for (let dayIndex = 0; dayIndex < dayCount; dayIndex++) await publishDay(dayIndex);
  const lines = Array.from(
    { length: memberCount },
    (_, n) => `Member ${n}; Seat ${n}; ${n === 0 ? "The Speaker" : `Ms Number${n}`}`,
  );
  await call("roll/paste", { lines: lines.join("\n") });

  const listed = await callWithin(1_000, "members/list");
  assert.equal(listed.length, memberCount);
  assert.deepEqual(new Map(listed.map((it) => [it.name, it.speech_count])), speechCounts);

  for (const { id, name } of [listed[0], listed.at(-1)]) {
    const first = await callWithin(1_000, "members/get", { id, search: "", page: 1 });
    assert.equal(first.speeches.length, 20);
    const last = await callWithin(1_000, "members/get", { id, search: "", page: first.page_count });
    assert.equal(last.speeches.at(-1).day, earliestDays.get(name));
  }

  const search = { id: listed[0].id, search: "DAY7POINT6.", page: 1 };
  const { speeches } = await callWithin(5_000, "members/get", search);
  assert.deepEqual(
    speeches.map((it) => [it.day, it.heading, it.paragraphs.map(({ number }) => number)]),
    [[dateOf(7), "Bill 0", [6, 7]]],
  );
});
