// Searches the shards that are served beside this module. Words are taken from what's typed as the
// server takes them from pages, so the two have to change together.
const minWordSize = 3;
const maxWordSize = 128;
const maxRounds = 3;
const maxAgeMs = 60_000;
const maxKept = 20;

// Each key's latest fetch is in one of these at most. Searches share the shards, so they never change
// one, or give a caller its objects.
const underWay = new Map();
const kept = new Map();
let needCount = 0;

// Gives the places that all of the text's words find in one build, best first, each as
// {path, title, anchor, heading, score}. Titles and headings are plain text.
export async function search(text) {
  const words = wordsIn(text);
  if (words.length === 0) return [];

  const shards = await fetchOneBuild([...new Set(words.map(keyOf))]);
  const [first, ...others] = words.map((word) => placesFound(word, shards.get(keyOf(word))));
  for (const other of others) {
    for (const [link, place] of first) {
      if (other.has(link)) place.score += other.get(link).score;
      else first.delete(link);
    }
  }

  // The sort is stable, so ties keep the first word's order.
  return [...first.values()].sort((a, b) => b.score - a.score);
}

// Returns each word once. Sizes are in code points.
function wordsIn(text) {
  const folded = Array.from(text.replaceAll("\u00ad", "").normalize("NFC"), fold).join("");
  const words = (folded.match(/[\p{L}\p{N}][\p{L}\p{M}\p{N}]*/gu) ?? [])
    .map((word) => [...word])
    .filter((letters) => letters.length >= minWordSize)
    .map((letters) => letters.slice(0, maxWordSize).join(""));
  return [...new Set(words)];
}

function fold(letter) {
  if (letter === "ς") return "σ";
  if (letter === "İ") return "i";
  return letter.toLowerCase();
}

function keyOf(word) {
  return [...word].slice(0, minWordSize).join("");
}

// Gives the shards by their keys. An upload may replace the build between two of the fetches.
async function fetchOneBuild(keys) {
  for (let round = 0; round < maxRounds; round++) {
    const shards = await Promise.all(keys.map((key) => shardFor(key, round > 0)));
    if (shards.every((shard) => shard.build === shards[0].build)) {
      return new Map(keys.map((key, at) => [key, shards[at]]));
    }
  }

  throw new Error("the site kept changing during the search");
}

function shardFor(key, isRetry) {
  if (isRetry) kept.delete(key);  // Ids don't say which of two builds is the newer.
  const latest = underWay.get(key) ?? kept.get(key);
  const used = latest && isFresh(latest) ? latest : startFetch(key);
  used.lastNeed = ++needCount;
  return used.shard;
}

function startFetch(key) {
  const started = { date: Date.now(), timer: performance.now() };
  kept.delete(key);
  underWay.set(key, started);
  started.shard = fetchShard(key).then(
    (shard) => {
      if (endFetch(key, started)) keep(key, started);
      return shard;
    },
    (error) => {
      endFetch(key, started);
      throw error;
    },
  );
  return started;
}

// Returns false if this fetch grew too old, and a newer one took its place.
function endFetch(key, started) {
  return underWay.get(key) === started && underWay.delete(key);
}

// Shards that are too old go first, so that they take no other's room.
function keep(newKey, arrived) {
  kept.set(newKey, arrived);
  for (const [key, fetched] of kept) {
    if (!isFresh(fetched)) kept.delete(key);
  }

  const latestNeededFirst = [...kept.keys()].sort((a, b) => kept.get(b).lastNeed - kept.get(a).lastNeed);
  for (const key of latestNeededFirst.slice(maxKept)) kept.delete(key);
}

// Neither clock is enough. The timer may stop while a computer sleeps, and the date may be set back.
function isFresh({ date, timer }) {
  return [Date.now() - date, performance.now() - timer].every((age) => age >= 0 && age < maxAgeMs);
}

async function fetchShard(key) {
  // "no-cache" asks the server whether the browser's copy is current, whatever a proxy said of it.
  const address = new URL(`shards/${encodeURIComponent(key)}`, import.meta.url);
  const reply = await fetch(address, { cache: "no-cache" });
  if (reply.status !== 200) throw new Error(`${address} gave status ${reply.status}`);

  // A proxy's own JSON, if it were kept, would fail every search for a minute.
  const shard = await reply.json();
  const isShard = shard?.build && shard.pages && shard.places && shard.terms && shard.scores;
  if (!isShard) throw new Error(`${address} gave no shard`);
  return shard;
}

// Returns a word's places in the shard's order. Each shard numbers its own places, so these are
// keyed by their links.
function placesFound(word, shard) {
  // Every object inherits a "constructor", which is also a word.
  if (!Object.hasOwn(shard.terms, word)) return new Map();

  return new Map(shard.terms[word].map((number, at) => {
    const { page, anchor, heading } = shard.places[number];
    const { path, title } = shard.pages[page];
    return [`${path}#${anchor}`, { path, title, anchor, heading, score: shard.scores[word][at] }];
  }));
}
