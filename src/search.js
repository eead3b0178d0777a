// Searches the shards that are served beside this module. Words are taken from what's typed as the
// server takes them from pages, so the two have to change together.
const minWordSize = 3;
const maxWordSize = 128;
const maxRounds = 3;
const maxAgeMs = 60_000;
const maxKept = 20;

// These hold each key's latest `shardFetch`, which startFetch describes. It's in one of them at most.
// Searches share the shards, so they never change one, or give a caller its objects.
const underWay = new Map();
const kept = new Map();

// This ticks each time that a search needs a shard, so that no two needs have the same time.
let needClock = 0;

// Gives the places that all of the text's words find in one build, best first, each as
// {path, title, anchor, heading, score}. Titles and headings are plain text.
export async function search(text) {
  const words = wordsIn(text);
  if (words.length === 0) return [];

  const shards = await fetchOneBuild([...new Set(words.map(keyOf))]);
  const [first, ...others] = words.map((word) => placesFound(word, shards.get(keyOf(word))));
  for (const other of others) {
    for (const [link, place] of first) {
      if (other.has(link)) place.score += other.get(link).score;
      else first.delete(link);
    }
  }

  // The sort is stable, so ties keep the first word's order.
  return [...first.values()].sort((a, b) => b.score - a.score);
}

// Returns each word once. Sizes are in code points.
function wordsIn(text) {
  const folded = Array.from(text.replaceAll("\u00ad", "").normalize("NFC"), fold).join("");
  const words = (folded.match(/[\p{L}\p{N}][\p{L}\p{M}\p{N}]*/gu) ?? [])
    .map((word) => [...word])
    .filter((letters) => letters.length >= minWordSize)
    .map((letters) => letters.slice(0, maxWordSize).join(""));
  return [...new Set(words)];
}

function fold(letter) {
  if (letter === "ς") return "σ";
  if (letter === "İ") return "i";
  return letter.toLowerCase();
}

function keyOf(word) {
  return [...word].slice(0, minWordSize).join("");
}

// Gives the shards by their keys. An upload may replace the build between two of the fetches.
async function fetchOneBuild(keys) {
  for (let round = 0; round < maxRounds; round++) {
    const shards = await Promise.all(keys.map((key) => shardFor(key, round > 0)));
    if (shards.every((shard) => shard.build === shards[0].build)) {
      return new Map(keys.map((key, at) => [key, shards[at]]));
    }
  }

  throw new Error("the site kept changing during the search");
}

function shardFor(key, isRetry) {
  if (isRetry) kept.delete(key);  // Ids don't say which of two builds is the newer.
  let shardFetch = underWay.get(key) ?? kept.get(key);
  if (!shardFetch || !isFresh(shardFetch)) shardFetch = startFetch(key);
  shardFetch.lastNeededAt = ++needClock;
  return shardFetch.promise;
}

// Returns a new shardFetch, which is the record of one fetch. It's under way until its shard arrives,
// and is then kept.
function startFetch(key) {
  const shardFetch = {
    key,
    // When it began, by both of the clocks that isFresh reads.
    startDate: Date.now(),
    startTimer: performance.now(),
    // When a search last needed it, by needClock. No other field changes.
    lastNeededAt: needClock,
    // Gives the shard, or the failure, to every search that shares this fetch.
    promise: fetchShard(key).then(
      (shard) => {
        if (endFetch(shardFetch)) keep(shardFetch);
        return shard;
      },
      (error) => {
        endFetch(shardFetch);
        throw error;
      },
    ),
  };

  kept.delete(key);
  underWay.set(key, shardFetch);
  return shardFetch;
}

// Returns false if this fetch grew too old, and a newer one took its place.
function endFetch(shardFetch) {
  return underWay.get(shardFetch.key) === shardFetch && underWay.delete(shardFetch.key);
}

function keep(shardFetch) {
  kept.set(shardFetch.key, shardFetch);
  trimKept();
}

// Shards that are too old go first, so that they take no other's room.
function trimKept() {
  for (const shardFetch of kept.values()) {
    if (!isFresh(shardFetch)) kept.delete(shardFetch.key);
  }

  const lastNeededFirst = [...kept.values()].sort((a, b) => b.lastNeededAt - a.lastNeededAt);
  for (const shardFetch of lastNeededFirst.slice(maxKept)) kept.delete(shardFetch.key);
}

// Neither clock is enough. The timer may stop while a computer sleeps, and the date may be set back.
function isFresh(shardFetch) {
  const ages = [Date.now() - shardFetch.startDate, performance.now() - shardFetch.startTimer];
  return ages.every((age) => age >= 0 && age < maxAgeMs);
}

async function fetchShard(key) {
  // "no-cache" asks the server whether the browser's copy is current, whatever a proxy said of it.
  const address = new URL(`shards/${encodeURIComponent(key)}`, import.meta.url);
  const reply = await fetch(address, { cache: "no-cache" });
  if (reply.status !== 200) throw new Error(`${address} gave status ${reply.status}`);

  // A proxy's own JSON, if it were kept, would fail every search for a minute.
  const shard = await reply.json();
  const isShard = shard?.build && shard.pages && shard.places && shard.terms && shard.scores;
  if (!isShard) throw new Error(`${address} gave no shard`);
  return shard;
}

// Returns a word's places in the shard's order. Each shard numbers its own places, so these are
// keyed by their links.
function placesFound(word, shard) {
  // Every object inherits a "constructor", which is also a word.
  if (!Object.hasOwn(shard.terms, word)) return new Map();

  return new Map(shard.terms[word].map((number, at) => {
    const { page, anchor, heading } = shard.places[number];
    const { path, title } = shard.pages[page];
    return [`${path}#${anchor}`, { path, title, anchor, heading, score: shard.scores[word][at] }];
  }));
}
