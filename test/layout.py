"""Works out where everything on a page is printed, and checks that it stays in its place.

Points are complex numbers. A box is in millimeters from the corner of the page.
"""
import re
from collections import namedtuple
from itertools import combinations

# Both A4 and Letter paper have this much room, inside margins of 10 mm.
PAPER = (0, 0, 190, 259)
# Below this, a slide's path would be hard to follow.
MIN_COIN_WIDTH = 2

Box = namedtuple("Box", "left top right bottom")


def parts(element, name):
    return [part for part in element.iter() if part.get("class") == name]


def transform(element):
    """The shift and the scale. Any other transform is refused, so that none goes unnoticed."""
    text = element.get("transform", "translate(0 0)")
    found = re.fullmatch(r"translate\((\S+) (\S+)\)(?: scale\(([\d.]+)\))?", text)
    assert found, f"an unknown transform: {text}"
    return complex(float(found[1]), float(found[2])), float(found[3] or 1)


def outer_radius(circle):
    return float(circle.get("r")) + float(circle.get("stroke-width")) / 2


def points_along(path):
    points = []
    for command, arguments in re.findall(r"([A-Za-z])([^A-Za-z]*)", path.get("d")):
        *options, x, y = map(float, arguments.split())
        end = complex(x, y)
        if not points:
            assert command == "M"
        elif command == "L":
            start = points[-1]
            points += [start + (end - start) * i / 20 for i in range(20)]
        else:
            assert command == "A" and options[:4] == [1, 1, 0, 0]
            start, way = points[-1], 1 if options[4] else -1
            half = (end - start) / 2
            pivot = start + half + way * 1j * half / abs(half) * (1 - abs(half) ** 2) ** 0.5
            turn = (end - pivot) / (start - pivot)
            points += [pivot + (start - pivot) * turn ** (i / 20) for i in range(20)]
        points.append(end)
    return points


def ink(element):
    """Discs that cover what a part of a picture draws, as centers and radii."""
    kind = element.tag.partition("}")[2]
    if kind == "circle":
        assert not {"cx", "cy"} & set(element.keys()), "a circle is off its center"
        discs = [(0j, outer_radius(element))]
    elif kind == "path":
        assert "transform" not in element.keys(), "a path is moved off its coins"
        discs = [(at, float(element.get("stroke-width")) / 2) for at in points_along(element)]
    else:
        assert kind == "g" and (element.get("class") in ["table", "coin"] or transform(element) == (0, 1))
        discs = [disc for child in element for disc in ink(child)]
    shift, scale = transform(element)
    return [(shift + scale * at, scale * radius) for at, radius in discs]


def on_page(card, discs):
    """The box around some discs on a card."""
    shift, scale = transform(card)
    corners = [shift + scale * (at + way * radius) for at, radius in discs for way in (-1 - 1j, 1 + 1j)]
    xs, ys = [at.real for at in corners], [at.imag for at in corners]
    return Box(min(xs), min(ys), max(xs), max(ys))


def rect_box(card, rect):
    assert "transform" not in rect.keys()
    x, y, width, height = (float(rect.get(name)) for name in ["x", "y", "width", "height"])
    return on_page(card, [(complex(x, y), 0), (complex(x + width, y + height), 0)])


def text_box(card, text):
    """An estimate, since the font is the printer's: a letter is half as wide as it's tall."""
    size = float(text.get("font-size") or card.find("{*}g[@font-size]").get("font-size"))
    width = len(text.text) * size / 2
    left = -width * {"start": 0, "middle": 0.5, "end": 1}[text.get("text-anchor", "middle")]
    if "transform" in text.keys():
        x, y = re.fullmatch(r"translate\((\S+) (\S+)\) rotate\(-90\)", text.get("transform")).groups()
        turn = -1j
    else:
        x, y, turn = text.get("x"), text.get("y"), 1
    corners = [complex(left, -0.8 * size), complex(left + width, 0.2 * size)]
    return on_page(card, [(complex(float(x), float(y)) + turn * at, 0) for at in corners])


def is_inside(inner, outer):
    left, top, right, bottom = outer
    return left <= inner.left and inner.right <= right and top <= inner.top and inner.bottom <= bottom


def are_apart(boxes):
    return all(
        a.right <= b.left or b.right <= a.left or a.bottom <= b.top or b.bottom <= a.top
        for a, b in combinations(boxes, 2)
    )


def check_card(card, has_frames):
    """Returns the card's border."""
    border, *frames = (rect_box(card, rect) for rect in card.findall("{*}rect"))
    tables = card.findall("{*}g[@class='table']")
    assert tables == parts(card, "table")
    pictures = [on_page(card, ink(table)) for table in tables]
    texts = [(text.text, text_box(card, text)) for text in card.findall(".//{*}text")]
    banners = [
        on_page(card, [(complex(*map(float, at.split(","))), 0) for at in banner.get("points").split()])
        for banner in card.findall("{*}polygon")
    ]
    printed = pictures + [box for _, box in texts]
    assert all(is_inside(box, border) for box in printed + frames + banners), "it leaves its card"
    assert are_apart(printed) and are_apart(pictures + banners) and are_apart(frames), "they overlap"

    [coin_width] = {transform(table)[1] for table in tables}
    assert coin_width >= MIN_COIN_WIDTH, "the coins are too small"

    if has_frames:
        assert frames == sorted(frames, key=lambda box: (box.top, box.left)), "frames are out of order"
        for picture, frame, (_, label) in zip(pictures, frames, texts[-len(frames) :], strict=True):
            assert is_inside(picture, frame) and is_inside(label, frame), "it leaves its frame"
    else:
        for picture, name in zip(pictures, ["START", "GOAL"], strict=True):
            label = dict(texts)[name]
            assert picture.top < (label.top + label.bottom) / 2 < picture.bottom, "it's mislabeled"
        # The count is white, so it can only be read on its banner.
        [banner], [count] = banners, [box for words, box in texts if words.endswith(" moves")]
        assert is_inside(count, banner), "the count is off its banner"
    return border


def check_layout(svg, has_frames):
    page = Box(0, 0, *(float(svg.get(side).removesuffix("mm")) for side in ["width", "height"]))
    assert svg.get("width").endswith("mm") and svg.get("height").endswith("mm")
    assert Box(*map(float, svg.get("viewBox").split())) == page and is_inside(page, PAPER)

    cards = svg.findall("{*}g[@class='card']")
    assert cards == parts(svg, "card")
    borders = [check_card(card, has_frames) for card in cards]
    assert all(is_inside(border, page) for border in borders), "a card leaves the page"
    assert are_apart(borders), "two cards overlap"
