#!/usr/bin/env python3
"""In high contrast mode, whatever is chosen stands out and can be read. This goes by the pixels."""
import json, sys

sys.dont_write_bytecode = True
from chromium import Tab

failures = []


def contrast(a, b):
    return (max(a, b) + 0.05) / (min(a, b) + 0.05)


# Elements are passed around as the JavaScript that finds them.
def find(selector):
    return f"document.querySelector({json.dumps(selector)})"


def option(name):
    return find(f"label:has([aria-label='{name}'])")


def step(number):
    return find(f".steps [role=tab]:nth-child({number})")


def choose(tab, element):
    # A place's card becomes the current one when it has the focus.
    tab.run(f"(it => it.matches('.place') ? it.querySelector('input').focus() : it.click())({element})")
    tab.settle()
    tab.run("document.activeElement.blur()")  # Or the focus ring would pass for a mark.


def picture(tab, element):
    """The element's pixels, with a margin for an outline, and the length of its edge."""
    tab.run(f"{element}.scrollIntoView({{ block: 'center' }})")
    tab.settle()
    box = {name: round(size) for name, size in tab.run(f"{element}.getBoundingClientRect().toJSON()").items()}
    around = {"x": box["x"] - 3, "y": box["y"] - 3, "width": box["width"] + 6, "height": box["height"] + 6}
    return tab.luminances(around), 2 * (box["width"] + box["height"])


def words_in(tab, element):
    return tab.run(f"""(() => {{
      const walker = document.createTreeWalker({element}, NodeFilter.SHOW_TEXT), found = []
      while (walker.nextNode()) {{
        const range = new Range(), text = walker.currentNode.data.trim()
        range.selectNode(walker.currentNode)
        const {{ x, y, width, height }} = range.getBoundingClientRect()
        if (text && width) found.push([text, {{ x, y, width, height }}])
      }}
      return found
    }})()""")


def expect_marked(tab, name, element, unchosen):
    """`unchosen` is the element's picture from when it wasn't chosen."""
    (before, edge), (after, _) = unchosen, picture(tab, element)

    # As much has to have changed plainly as would make a line of 2 px around it.
    if sum(contrast(a, b) >= 3 for a, b in zip(before, after)) < 2 * edge:
        failures.append(f"{name} doesn't stand out")

    for text, box in words_in(tab, element):
        pixels = tab.luminances(box)
        if contrast(min(pixels), max(pixels)) < 4.5:
            failures.append(f'{name}: "{text}" can\'t be read')


def the_chair_step(tab, scheme):
    for name, element, other in [
        ("Chair", step(3), step(1)),
        ("width 440", option("Seat width: 440 mm"), option("Seat width: 470 mm")),
        ("depth 440", option("Seat depth: 440 mm"), option("Seat depth: 410 mm")),
        ("height 400", option("Frame height: 400 mm"), option("Frame height: 420 mm")),
        ("depth 410", option("Seat depth: 410 mm"), option("Seat depth: 440 mm")),
    ]:
        choose(tab, other)
        unchosen = picture(tab, element)
        choose(tab, element)
        expect_marked(tab, f"{scheme}, {name}", element, unchosen)


# The last of each set of things to choose from, of those that aren't chosen.
CHOICES = """[...document.querySelectorAll(
  'main :is([role=tab][aria-selected=false], label:has([type=radio]:not(:checked)), [type=checkbox], .place:not(.shown))'
)].filter((it, at, all) => all[at + 1]?.parentNode != it.parentNode)"""


def every_step(tab, scheme):
    for number in [4, 1, 2, 3]:
        unchosen = picture(tab, step(number))
        choose(tab, step(number))
        expect_marked(tab, f"{scheme}, step {number}", step(number), unchosen)

        count = tab.run(f"{CHOICES}.length")
        assert count > 0
        for at in range(count):
            # They're found afresh, since choosing a card also chooses its scene.
            element = "choice"
            tab.run(f"void ({element} = {CHOICES}[{at}])")
            name = tab.run(f"{element}.ariaLabel ?? ({element}.textContent || {element}.type)")
            unchosen = picture(tab, element)
            choose(tab, element)
            expect_marked(tab, f"{scheme}, step {number}, {name}", element, unchosen)


with Tab() as tab:
    for scheme in ["light", "dark"]:
        tab.open_example({"forced-colors": "active", "prefers-color-scheme": scheme})
        the_chair_step(tab, scheme)
        every_step(tab, scheme)

sys.exit("\n".join(failures) or None)
