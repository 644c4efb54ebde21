#!/usr/bin/env python3
"""Finds each mark of a plot in a picture of the screen, and points, clicks and taps where it's seen."""
import random

from helpers.chromium import tab_on_new_shop
from helpers.server import call
from helpers.shop import add_setup, exclude, steel

PIXEL_RATIO = 3

# Paints all that's opaque in test N's mark in a color of its own, which no blend of two can give.
PAINT = """
  window.colorOf = number => [number, 255 - number, number * number % 251]
  document.querySelectorAll('.mark').forEach((mark, i) => {
    for (const shape of mark.querySelectorAll('*')) {
      for (const paint of ['fill', 'stroke']) {
        if (getComputedStyle(shape)[paint].startsWith('rgb(')) shape.style[paint] = `rgb(${colorOf(i + 1)})`
      }
      shape.style.shapeRendering = 'crispEdges'
    }
  })

  // The browser paints the plot at the nearest whole pixel, so put it there for the pointer too.
  const plot = document.querySelector('.frame > svg')
  plot.scrollIntoView({block: 'center'})
  const {x, y} = plot.getBoundingClientRect()
  Object.assign(plot.style, {position: 'relative', left: `${-x % 1}px`, top: `${-y % 1}px`})
"""

# Gives [x, y, the test that's seen, the tooltip that's there] for each pixel well inside a mark.
LOOK = """async (png, ratio) => {
  const picture = await createImageBitmap(new Blob([Uint8Array.from(atob(png), it => it.charCodeAt())]))
  const {width, height} = picture, pen = new OffscreenCanvas(width, height).getContext('2d')
  pen.drawImage(picture, 0, 0)
  const {data} = pen.getImageData(0, 0, width, height), found = []
  const shows = (number, x, y) => colorOf(number).every((it, i) => data[4 * (y * width + x) + i] == it)
  for (let y = 1; y < height - 1; y += 2) {
    for (let x = 1; x < width - 1; x += 2) {
      const number = data[4 * (y * width + x)]
      if (![0, -1, 1].every(dx => [0, -1, 1].every(dy => shows(number, x + dx, y + dy)))) continue
      const point = [(x + 0.5) / ratio, (y + 0.5) / ratio]
      found.push([...point, number, document.elementFromPoint(...point).closest('[data-tip]')?.dataset.tip])
    }
  }
  return found
}"""


def open_plot(tab, setup_id, width):
    tab.resize(width, 600, PIXEL_RATIO)
    is_following = "performance.getEntriesByType('resource').some(it => it.name.includes('/_calls/live'))"
    tab.open(f"/setups/{setup_id}", until=f"document.querySelector('.mark') && {is_following}")
    tab.run(PAINT)


def add_every_shape(count):
    """Rings, dots, triangles and crosses, some with arrows, in runs that overlap each other."""
    differences = [draw.choice([2.62, 2.65, 2.65, 2.70, 2, 2.05, 3.39, 1, 9, 9]) for _ in range(count)]
    setup_id = add_setup(steel(f"V{count}"), differences)
    excluded = [n for n, it in enumerate(differences, start=1) if it in (1, 9) or draw.random() < 0.2]
    for number in excluded:
        exclude(setup_id, number)
    seen = {"tests": count, "rulings": len(excluded), "starts": 0}
    call("starts/add", setup_id=setup_id, seen=seen, first_number=count // 4, reason="New coil")
    return setup_id


def opened_by(tab, how, x, y):
    if how == "click":
        for event in ["mouseMoved", "mousePressed", "mouseReleased"]:
            tab.send("Input.dispatchMouseEvent", type=event, x=x, y=y, button="left", clickCount=1)
    else:
        tab.send("Input.dispatchTouchEvent", type="touchStart", touchPoints=[{"x": x, "y": y, "radiusX": 15, "radiusY": 15}])
        tab.send("Input.dispatchTouchEvent", type="touchEnd", touchPoints=[])
    tab.wait_for("document.querySelector('dialog h2')")
    title = tab.run("document.querySelector('dialog h2').textContent")
    tab.run("document.querySelector('dialog [aria-label=Close]').click(); skipped += 1000")
    tab.wait_for("!document.querySelector('dialog')")
    return title


def check_marks(tab, setup_id, count, width):
    open_plot(tab, setup_id, width)
    points = tab.run(f"({LOOK})('{tab.send('Page.captureScreenshot')['data']}', {PIXEL_RATIO})")
    assert len({number for _, _, number, _ in points}) > count / 2, "too few marks were found"
    wrong = [point for point in points if not (point[3] or "").startswith(f"Test {point[2]} by")]
    assert not wrong, f"{len(wrong)} of {len(points)} points name another test, such as {wrong[0]}"

    # A browser may round a press to a whole pixel, so these have a pixel to spare.
    seen_at = {(round(x), round(y)): number for x, y, number, _ in points}
    inside = [(x, y, n) for (x, y), n in seen_at.items() if all(seen_at.get((x + i, y + j)) == n for i in (-1, 1) for j in (-1, 1))]
    for how in ["click"] * 3 + ["tap"] * 15:
        x, y, number = draw.choice(inside)
        assert opened_by(tab, how, x, y) == f"Test {number}", (how, x, y, number)


def check_near_misses(tab):
    """Test 2 is a lone dot, and test 9 is a cross in a row of dots."""
    setup_id = add_setup(steel(), [2.62, 2.70] + [2.62] * 53)
    exclude(setup_id, 9)
    open_plot(tab, setup_id, 1280)
    for number, across, down in [(2, 12, 0), (2, 0, -12), (2, -8, 8), (9, 4, 0), (9, 0, 4)]:
        box = tab.run(f"document.querySelectorAll('.counted, .cross')[{number - 1}].getBoundingClientRect().toJSON()")
        x, y = box["x"] + box["width"] / 2 + across, box["y"] + box["height"] / 2 + down
        assert tab.run(f"document.elementFromPoint({x}, {y}).closest('[data-tip]').dataset.tip").startswith(f"Test {number} by")
        assert opened_by(tab, "click", x, y) == opened_by(tab, "tap", x, y) == f"Test {number}"


draw = random.Random(1)
with tab_on_new_shop() as tab:
    for count in [60, 200]:
        setup_id = add_every_shape(count)
        for width in [390, 1280]:
            check_marks(tab, setup_id, count, width)
    check_near_misses(tab)
