// Generated sites, and what a search of one should give, worked out from the spec with no index.

let seed = 1;
export function below(limit) {
  seed = (seed * 48271) % 2147483647;
  return seed % limit;
}

const some = (most, make) => Array.from({ length: below(most + 1) }, make);
export const pick = (items) => items[below(items.length)];

// Few pieces, so that names share parts and keys.
const pieces = ["read", "Read", "READ", "real", "File", "file", "XML", "s", "Of", "8", "Über", "𐐀𐐨𐐨", "検索"];
const drawWord = () => pick(pieces) + some(2, () => pick(pieces)).join("");
const drawText = (most) => some(most, drawWord).join(" ");

// `name` is in each path, so no two sites have a place in common.
export function drawSite(name) {
  return Array.from({ length: 6 }, (_, number) => ({
    path: `/${name}/${number}`,
    title: drawText(2),
    sections: Array.from({ length: 1 + below(3) }, (_, at) => ({
      anchor: at > 0 ? `s${at}` : "",
      headings: [...(at > 0 ? [drawText(3)] : []), ...some(1, () => drawText(3))],
      body: drawText(20),
    })),
  }));
}

export function drawSearch() {
  return Array.from({ length: 1 + below(3) }, () => [...drawWord()].slice(0, 3 + below(6)).join("")).join(" ");
}

export function htmlOf(site) {
  const sectionHtml = ({ anchor, headings, body }) =>
    headings.map((text, at) => `<h2 id="${at === 0 ? anchor : ""}">${text}</h2>`).join("") + `<p>${body}</p>`;
  const pageHtml = ({ title, sections }) => `<title>${title}</title>${sections.map(sectionHtml).join("")}`;
  return Object.fromEntries(site.map((page) => [page.path, pageHtml(page)]));
}

const longWords = (text) => text.split(" ").filter((word) => [...word].length >= 3);
const betweenParts = /(?<=[\p{Ll}\p{Nd}])(?=\p{Lu})|(?<=\p{Lu})(?=\p{Lu}\p{Ll})/u;

// Each of these is -Infinity if there's no match.
function scoreText(text, points, term) {
  const words = longWords(text).map((word) => [word, ...word.split(betweenParts)].map((it) => it.toLowerCase()));
  const [n, m] = [words.length, words.filter((word) => word.some((it) => it.startsWith(term))).length];
  if (m === 0) return -Infinity;

  const bonus = words.some((word) => word[0] === term) ? 200 : words.some((word) => word.includes(term)) ? 100 : 0;
  return points + bonus + Math.floor(points > 0 ? 99 / n : Math.min((1000 * m) / (n + 100), 99));
}

function scorePlace(page, { anchor, headings, body }, term) {
  const title = scoreText(anchor === "" ? page.title : "", 600, term);
  return Math.max(title, ...headings.map((text) => scoreText(text, 300, term)), scoreText(body, 0, term));
}

export function scan(site, typed) {
  const terms = [...new Set(longWords(typed.toLowerCase()))];
  const places = site.flatMap((page) => page.sections.map((section) => {
    const scores = terms.map((term) => scorePlace(page, section, term));
    const { path, title } = page, { anchor, headings } = section;
    return { path, title, anchor, heading: headings[0] ?? "", score: scores.reduce((a, b) => a + b, 0), scores };
  }));

  return places
    .filter((place) => terms.length > 0 && place.score >= 0)
    .sort((a, b) => b.score - a.score || b.scores[0] - a.scores[0])
    .map(({ scores, ...place }) => place);
}
