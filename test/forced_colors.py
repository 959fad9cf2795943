#!/usr/bin/env python3
"""Reads the shelf's boxes from pictures of the built site, in a light and a dark high-contrast theme.

A page test can't force colors, so this drives Chromium itself.
"""
import json

from chromium import run_on_site

# Rubs out the numbers and any line through them, so that only the boxes tell the sorts apart.
PREPARE = """
for (const slot of document.querySelectorAll(".slot")) {
  slot.textContent = "\\u00a0";
  slot.style.textDecoration = "none";
}
document.querySelector(".shelf").scrollIntoView();
Promise.all(document.querySelector(".shelf").getAnimations({ subtree: true }).map(it => it.finished))
"""

# Gives each row as it looks: # is solid, o is an empty frame, x has a cross and ? shows nothing.
# A pixel counts as ink if it has a contrast of 3 to 1 with the shelf behind it.
READ = """async png => {
  const picture = await createImageBitmap(new Blob([Uint8Array.from(atob(png), it => it.charCodeAt())]));
  const pen = new OffscreenCanvas(picture.width, picture.height).getContext("2d");
  pen.drawImage(picture, 0, 0);
  const light = (x, y) => {
    const [r, g, b] = [...pen.getImageData(x * devicePixelRatio, y * devicePixelRatio, 1, 1).data]
      .map(it => (it / 255) ** 2.2);
    return 0.2126 * r + 0.7152 * g + 0.0722 * b + 0.05;
  };
  const shelf = document.querySelector(".shelf").getBoundingClientRect();
  const paper = light(shelf.x + 5, shelf.y + shelf.height / 2);
  const isInk = (x, y) => Math.max(light(x, y) / paper, paper / light(x, y)) >= 3;
  const look = slot => {
    const { left, right, top, bottom } = slot.getBoundingClientRect();
    const [x, y] = [(left + right) / 2, (top + bottom) / 2];
    const nearInk = (x, y) => [-0.75, -0.25, 0.25, 0.75].some(by => isInk(x + by, y) || isInk(x, y + by));
    if (isInk(x, y - 7) && isInk(x, y + 7) && isInk(x, y)) return "#";
    if ([-4, 4].every(across => [-4, 4].every(down => nearInk(x + across, y + down)))) return "x";
    return nearInk(left, y) && nearInk(right, y) && nearInk(x, top) && nearInk(x, bottom) ? "o" : "?";
  };
  return [...document.querySelectorAll(".slots")].map(row => [...row.children].map(look).join(""));
}"""

WORDS = """[...document.querySelectorAll(".shelf li")]
  .map(row => [row.querySelector(".slots").ariaLabel, row.querySelector(".more").textContent])"""


def read_shelf(tab, site, save, scheme, size):
    theme = {"forced-colors": "active", "prefers-color-scheme": scheme}
    tab.call("Emulation.setEmulatedMedia", features=[{"name": n, "value": v} for n, v in theme.items()])
    tab.call("Emulation.setDeviceMetricsOverride", width=size[0], height=size[1], deviceScaleFactor=2, mobile=False)
    tab.visit(f"{site}/icon.svg", "svg")
    tab.run(f"localStorage.game = {json.dumps(json.dumps(save))}")
    tab.visit(site, ".slot")
    tab.run(PREPARE)
    return tab.run(f"({READ})('{tab.call('Page.captureScreenshot')['data']}')")


def game(office, moves):
    return {"office": office, "moves": [{"keep": keep, "lane": lane} for keep, lane in moves]}


# Office 225, played greedily until your sixth turn.
SIXTH_TURN = game(225, [("clock", "return_loop")] * 2 + [("gem", "short")] * 2 + [("book", "short")])

# In office 1 the tea tin is a stray, whose box is drawn fainter.
WITH_A_STRAY = game(1, [(keep, "short") for keep in ["letter", "book", "gem", "tea"]])


def told_in_words(tab):
    """Each row as it should look, from what it says to a screen reader and what's still to be had."""
    rows = []
    for label, words in tab.run(WORDS):
        filled, boxes = map(int, label.split(" of "))
        more = 0 if words == "None left" else int(words.split()[2])
        rows.append(("#" * filled + "o" * more).ljust(boxes, "x"))
    return rows


def check(tab, site):
    for scheme in ["light", "dark"]:
        rows = read_shelf(tab, site, SIXTH_TURN, scheme, (1366, 768))
        assert (rows[2], rows[5]) == ("#ooooooo", "##oooxx"), (scheme, rows)

        for save in [game(7, []), SIXTH_TURN, WITH_A_STRAY]:
            for size in [(1366, 768), (390, 664), (340, 700)]:
                rows = read_shelf(tab, site, save, scheme, size)
                assert len(rows) == 6 and rows == told_in_words(tab), (scheme, save, size, rows)


run_on_site(check)
