import assert from "node:assert/strict";
import { test } from "node:test";
import { isDeepStrictEqual } from "node:util";
import { openBox } from "./box.mjs";
import { importFrom, links, openPage, server, signal, startServer, upload } from "./harness.mjs";
import { checkFetches, checkOutcomes, drawRun } from "./overlap.mjs";
import { drawSearch, drawSite, htmlOf, scan } from "./scan.mjs";

const filesSite = {
  "/a": '<title>Files</title><h2 id="read">fs.readFile(path)</h2><p>Reads a file.</p><h2 id="file">File</h2><p>Read the file, then close the file.</p>',
  "/b": "<title>Notes</title><p>Fixed XMLHttpRequest, utf8Decode and getURLs in one file.</p>",
};

await startServer();
const load = () => importFrom(`${server}/search.js`);
const searchAfresh = async (text) => (await load()).search(text);
const find = async (text) => links(await searchAfresh(text));

test("a search gives the places that all of its words find, from either address", async (t) => {
  await upload(filesSite);
  for (const { search } of [await load(), await openPage(t)]) {
    const expected = [
      { path: "/a", title: "Files", anchor: "read", heading: "fs.readFile(path)", score: 898 },
      { path: "/a", title: "Files", anchor: "file", heading: "File", score: 808 },
    ];
    assert.deepEqual(await search("read file"), expected);
    assert.deepEqual(await search("FILE, fs read file"), expected);
    assert.deepEqual(links(await search("notes file")), ["/b# 1108"]);
    assert.deepEqual(links(await search("file read close")), ["/a#file 1017"]);
    for (const text of ["file zebra", "zebra file", "fs", ""]) assert.deepEqual(await search(text), []);
  }
});

test("a search with nothing kept fetches just its words' shards, once each, past the browser's cache", async (t) => {
  await upload(filesSite);
  const { search, asked, wait } = await openPage(t);
  const fetched = t.mock.method(globalThis, "fetch");
  for (const [text, keys] of [
    ["FILE, fs read file", ["fil", "rea"]],
    ["read file", ["fil", "rea"]],
    ["readFile reads read", ["rea"]],
    ["fs", []],
  ]) {
    await search(text);
    assert.deepEqual(asked.splice(0).sort(), keys);
    wait(60_000);
  }

  const calls = fetched.mock.calls.filter((call) => `${call.arguments[0]}`.includes("/find/"));
  assert.deepEqual(calls.map((call) => call.arguments[1].cache), Array(5).fill("no-cache"));
});

test("ties keep the first word's order", async () => {
  await upload({ "/1": "alpha betas", "/2": "alphas beta" });
  assert.deepEqual(await find("alpha beta"), ["/1# 218", "/2# 218"]);
  assert.deepEqual(await find("a beta alpha"), ["/2# 218", "/1# 218"]);
});

test("words are taken from what's typed as they are from pages", async () => {
  await upload({ "/g": '<h2 id="x">ΟΔΟΣ İstanbul überGröße</h2>', "/h": `${"𐐀".repeat(130)} 𐐀𐐀 हिन्दी 404` });
  assert.deepEqual(await find("οδος ISTANBUL größe"), ["/g#x 1499"]);
  assert.deepEqual(await find("οδος ISTANBUL gro\u0308\u00adße"), ["/g#x 1499"]);
  assert.deepEqual(await find("ΟΔΟΣ İSTANBUL gro\u00ad\u0308ße οδος"), ["/g#x 1499"]);
  assert.deepEqual(await find(`${"𐐀".repeat(129)} ${"𐐨".repeat(200)} 𐐁𐐁`), ["/h# 209"]);
  assert.deepEqual(await find("\u0301हिन्दी_404"), ["/h# 418"]);
});

test("a word that every object has as a property is like any other", async () => {
  await upload({ "/a": "console" });
  assert.deepEqual(await find("constructor"), []);
  await upload({ "/a": "constructor" });
  assert.deepEqual(await find("constructor"), ["/a# 209"]);
});

// In each of the first `rounds`, this replaces the site after the server has sent `rea`, and before
// it's asked for `fil`. It would hang if the two weren't fetched together.
function uploadBetweenShards(rounds, siteOfRound) {
  let round = 0, replaced = signal();
  return async (key, forward) => {
    if (round === rounds) return forward();
    const { received, send } = replaced;
    if (key === "fil") {
      const answered = await received;
      const reply = await forward();
      [round, replaced] = [round + 1, signal()];
      answered.send();
      return reply;
    }

    const [reply, answered] = [await forward(), signal()];
    await upload(siteOfRound(round));
    send(answered);
    await answered.received;
    return reply;
  };
}

test("shards of different builds are fetched again", { timeout: 60_000 }, async (t) => {
  await upload(filesSite);
  const { search, asked } = await openPage(t, uploadBetweenShards(1, () => ({ "/c": "<p>read file</p>" })));
  assert.deepEqual(links(await search("read file")), ["/c# 418"]);
  assert.deepEqual(asked.sort(), ["fil", "fil", "rea", "rea"]);
});

test("a search has three rounds in all", { timeout: 60_000 }, async (t) => {
  const siteOfRound = (round) => ({ [`/${round}`]: "read file" });
  await upload(filesSite);
  const lucky = await openPage(t, uploadBetweenShards(2, siteOfRound));
  assert.deepEqual(links(await lucky.search("read file")), ["/1# 418"]);

  const unlucky = await openPage(t, uploadBetweenShards(3, siteOfRound));
  await assert.rejects(unlucky.search("read file"), /kept changing/);
  assert.equal(unlucky.asked.length, 6);
});

test("an empty shard of another build isn't trusted", { timeout: 60_000 }, async (t) => {
  await upload({ "/a": "file" });
  const { search } = await openPage(t, uploadBetweenShards(1, () => ({ "/c": "read file" })));
  assert.deepEqual(links(await search("read file")), ["/c# 418"]);
});

test("a search rejects if a fetch fails or its status isn't 200, and the next may work", async (t) => {
  await upload(filesSite);
  const withStatus = (status) => (reply) => new Response(reply.body, { status });
  for (const spoil of [withStatus(503), withStatus(203), () => new Response("{"), () => undefined]) {
    let isBroken = true;
    const { search } = await openPage(t, async (key, forward) =>
      isBroken && key === "fil" ? spoil(await forward()) : forward());
    await assert.rejects(search("read file"));
    isBroken = false;
    assert.equal((await search("read file")).length, 2);
  }
});

// Opens a page and searches for "reads". The reply is held until `release` is called, which may be
// given another to send in its place.
async function openWithSlowSearch(t) {
  const [held, released] = [signal(), signal()];
  const page = await openPage(t, async (key, forward) => {
    const isFirst = page.asked.length === 1, reply = await forward();
    if (!isFirst) return reply;
    held.send();
    return (await released.received) ?? reply;
  });

  const slow = page.search("reads");
  await held.received;
  return { ...page, slow, release: released.send };
}

test("a fetch that's a minute old holds up no later search, and its end changes nothing", { timeout: 60_000 }, async (t) => {
  for (const fails of [false, true]) {
    await upload(filesSite);
    const { search, asked, wait, slow, release } = await openWithSlowSearch(t);
    await upload({ "/c": "read file" });
    wait(60_000);
    assert.deepEqual(links(await search("read file")), ["/c# 418"]);

    release(fails ? new Response("", { status: 503 }) : undefined);
    if (fails) await assert.rejects(slow, /503/);
    else assert.deepEqual(links(await slow), ["/a#read 209"]);
    assert.deepEqual(links(await search("read")), ["/c# 209"]);
    assert.deepEqual(asked.sort(), ["fil", "rea", "rea"]);
  }
});

test("a slow fetch holds up just those who share it, and its minute is from its start", { timeout: 60_000 }, async (t) => {
  await upload(filesSite);
  const { search, asked, wait, slow, release } = await openWithSlowSearch(t);
  await upload({ "/c": "read file" });
  wait(59_999);
  const sharing = search("reads");
  assert.deepEqual(links(await search("file")), ["/c# 209"]);

  release();
  for (const places of await Promise.all([slow, sharing])) assert.deepEqual(links(places), ["/a#read 209"]);
  assert.deepEqual(asked, ["rea", "fil"]);
  wait(1);
  assert.deepEqual(links(await search("read")), ["/c# 209"]);
});

test("typing fetches each shard once", async (t) => {
  await upload(filesSite);
  const { search, asked } = await openPage(t);
  let places;
  for (let size = 1; size <= 9; size++) places = await search("read file".slice(0, size));
  assert.deepEqual(links(places), ["/a#read 898", "/a#file 808"]);
  assert.deepEqual(asked.splice(0), ["rea", "fil"]);
  assert.deepEqual(links(await search("notes file")), ["/b# 1108"]);
  assert.deepEqual(asked, ["not"]);
});

test("an empty shard is kept", async (t) => {
  await upload(filesSite);
  const { search, asked } = await openPage(t);
  for (const text of ["zebra", "zebras"]) assert.deepEqual(await search(text), []);
  assert.deepEqual(asked, ["zeb"]);
});

const placesOfFile = ["/a# 699", "/a#file 599", "/a#read 449", "/b# 209"];

test("searches share a fetch that's under way", async (t) => {
  await upload(filesSite);
  const { search, asked } = await openPage(t);
  const found = await Promise.all([search("fil"), search("file")]);
  assert.deepEqual(found.map(links), [["/a# 699", "/a#file 399", "/a#read 349", "/b# 9"], placesOfFile]);
  assert.deepEqual(asked, ["fil"]);
});

test("all who share a failed fetch reject, and the next search tries again", async (t) => {
  await upload(filesSite);
  const { search, asked } = await openPage(t, (key, forward) =>
    asked.length === 1 ? new Response("", { status: 503 }) : forward());
  await Promise.all(["fil", "file"].map((text) => assert.rejects(search(text), /503/)));
  assert.deepEqual(asked, ["fil"]);
  assert.deepEqual(links(await search("file")), placesOfFile);
  assert.deepEqual(asked, ["fil", "fil"]);
});

test("a reply that's JSON but no shard isn't kept", async (t) => {
  await upload(filesSite);
  const { scores, ...unscored } = await (await fetch(`${server}/shards/fil`)).json();
  for (const body of [null, { error: "sign in first" }, unscored]) {
    const { search, asked } = await openPage(t, (key, forward) => (asked.length === 1 ? Response.json(body) : forward()));
    await assert.rejects(search("file"));
    assert.deepEqual(links(await search("file")), placesOfFile);
  }
});

test("a shard is kept for a minute, and using it doesn't extend that", async (t) => {
  await upload(filesSite);
  const { search, asked, wait } = await openPage(t);
  await search("file");
  wait(59_000);
  assert.deepEqual(links(await search("file")), placesOfFile);
  assert.deepEqual(asked, ["fil"]);

  await upload({ "/c": "<p>read file</p>" });
  wait(2_000);
  assert.deepEqual(links(await search("file")), ["/c# 209"]);
  assert.deepEqual(asked, ["fil", "fil"]);
});

test("no shard outlasts its minute because the computer slept or its date was set back", async (t) => {
  await upload(filesSite);
  const { search, asked, wait } = await openPage(t);
  await search("file");
  for (const [dateMs, timerMs] of [[60_000, 0], [1_000, 60_000], [-3_600_000, 1_000]]) {
    asked.length = 0;
    wait(dateMs, timerMs);
    await search("file");
    assert.deepEqual(asked, ["fil"]);
  }
});

test("a kept shard is never mixed with another build's, and searches share the retry", async (t) => {
  await upload(filesSite);
  const { search, asked } = await openPage(t);
  await search("read");
  await upload({ "/c": "read file" });
  const found = await Promise.all([search("read fil"), search("read file")]);
  assert.deepEqual(found.map(links), [["/c# 218"], ["/c# 418"]]);
  assert.deepEqual(links(await search("read")), ["/c# 209"]);
  assert.deepEqual(asked.sort(), ["fil", "fil", "rea", "rea"]);
});

test("what a search gives is the caller's to change", async (t) => {
  await upload(filesSite);
  const { search, asked } = await openPage(t);
  for (const places of await Promise.all([search("read file"), search("read")])) {
    Object.assign(places[0], { score: 0, title: "" });
    places.length = 0;
  }

  const again = await search("read file");
  assert.deepEqual(links(again), ["/a#read 898", "/a#file 808"]);
  assert.equal(again[0].title, "Files");
  assert.deepEqual(asked.sort(), ["fil", "rea"]);
});

// Gives words such as "k01", each of which has its own shard.
function numbered(first, last) {
  return Array.from({ length: last - first + 1 }, (_, at) => `k${`${first + at}`.padStart(2, "0")}`);
}

test("of 21 shards, the one that was needed longest ago goes", async (t) => {
  await upload(filesSite);
  const { search, asked } = await openPage(t);
  for (const word of [...numbered(1, 20), "k01", "k21"]) await search(word);
  assert.deepEqual(asked.splice(0), numbered(1, 21));
  for (const word of ["k01", ...numbered(3, 21)]) await search(word);
  assert.deepEqual(asked, []);
  await search("k02");
  assert.deepEqual(asked, ["k02"]);
});

test("a search that needs over 20 shards gives its whole answer, and shares all of its fetches", async (t) => {
  const text = numbered(1, 25).join(" ");
  await upload({ "/k": `<p>${text}</p>` });
  for (const searches of [[text], [text, text]]) {
    const { search, asked } = await openPage(t);
    for (const places of await Promise.all(searches.map(search))) assert.deepEqual(links(places), ["/k# 5200"]);
    assert.deepEqual(asked.splice(0).sort(), numbered(1, 25));

    assert.deepEqual(links(await search(text)), ["/k# 5200"]);
    assert.deepEqual(asked.sort(), numbered(1, 5));
  }
});

test("a failed fetch pushes no shard out", async (t) => {
  await upload(filesSite);
  const { search, asked } = await openPage(t, (key, forward) => (key === "k21" ? undefined : forward()));
  await search(numbered(1, 20).join(" "));
  await assert.rejects(search("k21"));
  await search(numbered(1, 20).join(" "));
  assert.deepEqual(asked.sort(), numbered(1, 21));
});

test("a shard that's too old pushes no other out, however lately it was needed", async (t) => {
  await upload(filesSite);
  const { search, asked, wait } = await openPage(t);
  await search("k01");
  wait(30_000);
  for (const word of [...numbered(2, 20), "k01"]) await search(word);
  wait(30_000);
  for (const word of ["k21", "k02"]) await search(word);
  assert.deepEqual(asked, numbered(1, 21));
});

test("a search gives just what a scan of the pages gives", async () => {
  let found = 0;
  for (let count = 0; count < 20; count++) {
    const site = drawSite(count);
    await upload(htmlOf(site));
    const { search } = await load();
    for (const typed of Array.from({ length: 40 }, drawSearch)) {
      const expected = scan(site, typed);
      assert.deepEqual(await search(typed), expected, `${typed} in ${JSON.stringify(site)}`);
      found += expected.length;
    }
  }

  assert.ok(found > 1000, `the searches found only ${found} places`);
});

test("while uploads go on, each search by a new page is of one site that was served during it", async () => {
  const sites = Array.from({ length: 40 }, (_, count) => drawSite(count));
  const searches = Array.from({ length: 200 }, drawSearch);
  await upload(htmlOf(sites[0]));

  let acknowledged = 0, begun = 0;
  async function uploadTheRest() {
    while (acknowledged < sites.length - 1) {
      await upload(htmlOf(sites[acknowledged + 1]));
      acknowledged++;
    }
  }

  async function keepSearching() {
    while (acknowledged < sites.length - 1) {
      const [typed, oldest] = [searches[begun++ % searches.length], acknowledged];
      const outcome = await searchAfresh(typed).catch((error) => error);
      const served = sites.slice(oldest, acknowledged + 2);
      if (outcome instanceof Error) {
        // It takes three new builds to spoil three rounds.
        assert.ok(served.length > 3 && /kept changing/.test(outcome.message), outcome);
      } else {
        assert.ok(served.some((site) => isDeepStrictEqual(outcome, scan(site, typed))), `${typed} from ${oldest}`);
      }
    }
  }

  await Promise.all([uploadTheRest(), ...Array.from({ length: 4 }, keepSearching)]);
});

test("searches that overlap make just the fetches that the rules call for", async () => {
  for (let count = 0; count < 100; count++) {
    const events = await drawRun({ hasUploads: false });
    checkFetches(events);
    checkOutcomes(events);
  }
});

test("through uploads and failures, no search mixes builds, is over a minute behind or is spoiled by another", async () => {
  for (let count = 0; count < 100; count++) checkOutcomes(await drawRun({ hasUploads: true }));
});

test("the module and the server agree on every letter and mark", async (t) => {
  // Stet has Unicode 17, and takes a later version's new letters for signs.
  if (parseFloat(process.versions.unicode) > 17) return t.skip("this Node.js has a later Unicode");

  const all = Array.from({ length: 0x110000 }, (_, code) => String.fromCodePoint(code));
  const letters = all.filter((char) => /[\p{L}\p{M}\p{N}]/u.test(char));
  const words = [];
  while (letters.length > 0) words.push(`aaa${letters.splice(0, 8).join("")}`);

  await upload({ "/a": words.join(" ") });
  assert.deepEqual((await searchAfresh(words.join(" "))).map((place) => place.path), ["/a"]);
});

test("README.md's search box shows titles and headings as plain text", async () => {
  await upload({ "/a": '<title>&lt;img src=x&gt;</title><h2 id="t">Using &lt;b&gt;</h2>', "/b": "using" });
  const box = await openBox((await load()).search);
  await box.type("using");
  assert.deepEqual(box.rows(), ["/a#t <img src=x>: Using <b>", "/b# /b"]);
  await box.type("");
  assert.deepEqual(box.rows(), []);
});

test("README.md's search box never lets a slow answer or failure replace a newer one", async () => {
  await upload(filesSite);
  const late = signal(), { search } = await load();
  const box = await openBox(async (text) => {
    if (text.endsWith("…")) await late.received;
    if (text.startsWith("fail")) throw new Error("no network");
    return search(text);
  });

  await box.type("fail");
  assert.deepEqual(box.rows(), ["The search failed. Try again."]);
  const slow = [box.type("read…"), box.type("fail…")];
  await box.type("notes");
  late.send();
  await Promise.all(slow);
  assert.deepEqual(box.rows(), ["/b# Notes"]);
});
