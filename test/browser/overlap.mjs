// Generated runs of one page, whose searches overlap while replies come late, out of order or not at
// all. The network is a stand-in, so a run always goes the same way.
import assert from "node:assert/strict";
import { setImmediate as settle } from "node:timers/promises";
import { importFrom, links, server } from "./harness.mjs";
import { below, pick } from "./scan.mjs";

const keys = Array.from({ length: 30 }, (_, at) => `k${10 + at}`);
const drawKeys = () => [...new Set(Array.from({ length: pick([1, 1, 2, 3, 40]) }, () => pick(keys)))];

// Every word finds a build's one page, so shards of two builds have no place in common.
function shardOf(key, build) {
  const [pages, places] = [[{ path: `/${build}`, title: "" }], [{ page: 0, anchor: "", heading: "" }]];
  return { build: `b${build}`, key, pages, places, terms: { [key]: [0] }, scores: { [key]: [1] } };
}

// Gives all that happened, in order. Each event has its `kind`, its `step` and its time, `at`.
export async function drawRun({ hasUploads }) {
  const events = [], underWay = [];
  let step = 0, at = 0, build = 0;
  function record(kind, details) {
    events.push({ kind, step, at, ...details });
    return events.at(-1);
  }

  const fetch = (address) => new Promise((send) => {
    underWay.push({ send, fetched: record("fetch", { key: `${address}`.split("/").at(-1), build }) });
  });
  const { search, wait } = await importFrom(`${server}/search.js`, { fetch });

  function beginSearch() {
    const begun = record("search", { keys: drawKeys() });
    search(begun.keys.join(" ")).then((places) => {
      record("answer", { begun, found: links(places) });
      for (const place of places.splice(0)) Object.assign(place, { path: "", score: 0 });
    }, (error) => record("rejection", { begun, error }));
  }

  // The server may have read the request at once, or only now.
  function reply() {
    const [{ send, fetched }] = underWay.splice(below(underWay.length), 1);
    const { kind } = record(below(20) === 0 ? "failure" : "arrival", { fetched });
    const shard = shardOf(fetched.key, pick([fetched.build, build]));
    send({ status: kind === "failure" ? 503 : 200, json: async () => shard });
  }

  function letTimePass() {
    const ms = pick([1, 9_999, 10_000, 10_000, 30_000]);
    at += ms;
    wait(ms);
  }

  for (; step < 600 || underWay.length > 0; step++) {
    const drawn = step < 600 ? below(100) : 100;
    if (drawn < 3) letTimePass();
    else if (drawn < 5 && hasUploads) record("upload", { replaced: build++ });
    else if (drawn < 15 || underWay.length === 0) beginSearch();
    else reply();
    await settle();
  }

  return events;
}

// Checks a run with no uploads against the rules for keeping shards, read plainly.
export function checkFetches(events) {
  const fetches = events.filter((event) => event.kind === "fetch");
  const lastNeeded = new Map(), arrived = new Set(), gone = new Set(), expected = [];
  let needs = 0;
  for (const { kind, step, at, keys, fetched } of events) {
    const live = () => fetches.filter((it) => it.step < step && at - it.at < 60_000 && !gone.has(it));
    if (kind === "search") {
      const had = live().map((it) => it.key);
      for (const key of keys) {
        lastNeeded.set(key, needs++);
        if (!had.includes(key)) expected.push(`${key} at step ${step}`);
      }
    } else if (kind === "failure") {
      gone.add(fetched);
    } else if (kind === "arrival") {
      arrived.add(fetched);
      const kept = live().filter((it) => arrived.has(it)).sort((a, b) => lastNeeded.get(a.key) - lastNeeded.get(b.key));
      if (kept.length > 20) gone.add(kept[0]);
    }
  }

  assert.deepEqual(fetches.map(({ key, step }) => `${key} at step ${step}`), expected);
}

// Checks what a reader would notice in any run, whichever shards were kept.
export function checkOutcomes(events) {
  const all = (kind) => events.filter((event) => event.kind === kind);
  assert.equal(all("answer").length + all("rejection").length, all("search").length, "a search never ended");

  for (const { begun, found } of all("answer")) {
    const build = Number(found[0]?.match(/\d+/));
    assert.deepEqual(found, [`/${build}# ${begun.keys.length}`]);
    const upload = all("upload").find((it) => it.replaced === build);
    assert.ok(!upload || begun.at - upload.at <= 60_000, `the search at step ${begun.step} is over a minute behind`);
  }

  for (const { begun, step, error } of all("rejection")) {
    const hasCause = /kept changing/.test(error.message)
      ? all("upload").some((it) => begun.step < it.step && it.step < step)
      : all("failure").some((it) => it.step === step && begun.keys.includes(it.fetched.key));
    assert.ok(hasCause, `nothing during the search at step ${begun.step} explains ${error}`);
  }
}
