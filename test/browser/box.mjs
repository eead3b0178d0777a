// Runs README.md's search box as it's written there, on a stand-in for a browser's document.
import assert from "node:assert/strict";
import { readFileSync } from "node:fs";
import { SourceTextModule, SyntheticModule, createContext } from "node:vm";

// It's sealed, so setting anything else, such as innerHTML, throws.
function element() {
  return Object.seal({
    value: "", href: "", textContent: "", children: [], listeners: {},
    append(child) { this.children.push(child); },
    replaceChildren(...children) { this.children = children; },
    addEventListener(name, listener) { this.listeners[name] = listener; },
  });
}

export async function openBox(search) {
  const readme = readFileSync(new URL("../../README.md", import.meta.url), "utf8");
  const [, markup, script] = readme.match(/```html\n(.*?)<script type="module">(.*?)<\/script>/s);
  const [inputId, listId] = [/<input id="(.*?)"/, /<ol id="(.*?)"/].map((pattern) => markup.match(pattern)[1]);
  const [input, list] = [element(), element()];
  const getElementById = (id) => ({ [inputId]: input, [listId]: list })[id];
  const context = createContext({ document: { getElementById, createElement: element } });

  const box = new SourceTextModule(script, { context });
  await box.link((address) => {
    assert.equal(address, "/search.js");
    return new SyntheticModule(["search"], function () { this.setExport("search", search); }, { context });
  });
  await box.evaluate();

  return {
    type(text) {
      input.value = text;
      return input.listeners.input();
    },
    rows: () => list.children.map(({ children: [it] }) => (it.href ? `${it.href} ${it.textContent}` : it)),
  };
}
