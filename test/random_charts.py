"""Makes random charts, and writes them as chart files."""
from collections import namedtuple
from decimal import Decimal

# Each of these letters needs a width in svg_reader.ADVANCES.
WORDS = ["Wood", "mown", "illicit", "<&>", "Mammoth", "Woodmillwoodmillwoodmillwoodmill"]

# What the designer asks for. A drawing is a list of shapes, each an outline and then its holes.
Chart = namedtuple("Chart", "width title note series")
Series = namedtuple("Series", "name counts color block lines size fill drawing rows parts same_as")
Row = namedtuple("Row", "label value numbers")
Part = namedtuple("Part", "name color")


def random_words(rng):
    return " ".join(rng.choices(WORDS, k=rng.choice([0, 1, 1, 2, 12])))


def random_color(rng):
    """Any color but a pale one, which is refused."""
    color = rng.randrange(1 << 24).to_bytes(3, "big")
    return f"#{color.hex()}" if min(color) < 0xD0 else random_color(rng)


def random_series(rng):
    def scribble(low, high, count):
        return [(rng.uniform(low, high), rng.uniform(low, high)) for _ in range(count)]

    places = rng.choice([0, 0, 1, 3])
    most = 10 ** rng.randint(1, 14)
    frame = [[(20, 20), (70, 20), (70, 70), (20, 70)], scribble(21, 69, 4)]
    values = [Decimal(rng.randint(0, most)).scaleb(-places) for _ in range(rng.randint(1, 4))]
    return Series(
        name=random_words(rng),
        counts=random_words(rng),
        color=random_color(rng),
        block=rng.choice([1, 4, 5, 10]),
        lines=rng.randint(1, 4),
        size=rng.randint(8, 50),
        fill=rng.choice(["right", "up"]),
        drawing=[frame] + [[scribble(-20, 120, 6)] for _ in range(rng.randint(0, 3))],
        rows=[Row(random_words(rng), value, []) for value in values],
        parts=[],
        same_as=None,
    )


def random_chart(rng):
    return random_page(rng, [random_series(rng) for _ in range(rng.randint(1, 3))])


def random_page(rng, all_series):
    # A narrow page has little more than its margins, a block, and the widest label or value.
    taken = 84 + max(series.block * (series.size * 9 // 8 + 1) for series in all_series)
    digits = max(len(f"{row.value:,f}") for series in all_series for row in series.rows)
    narrow = max(taken * 5 // 4, taken + 7 * digits) + rng.randint(1, 40)
    width = rng.choice([narrow, rng.randint(850, 1500)])
    return Chart(width, random_words(rng), random_words(rng), all_series)


def split_series(rng, series):
    """The same totals in parts. Some are 0, some are slivers, and some end on a round number."""
    count = rng.choice([2, 2, 3, 7])
    parts = [Part(f"{random_words(rng)} {at}", random_color(rng)) for at in range(count)]

    def split_row(row):
        ends = [Decimal(0)]
        for _ in parts[1:]:
            step = (row.value - ends[-1]) * rng.choice([0, 1, 2, 30, 50, 100]) / 100
            place = Decimal(1).scaleb(rng.choice([-4, row.value.adjusted() - 1]))
            ends.append(ends[-1] + step // place * place)
        ends.append(row.value)
        return row._replace(numbers=[end - start for start, end in zip(ends, ends[1:])])

    return series._replace(color="#55524d", parts=parts, rows=list(map(split_row, series.rows)))


def split_some(rng, chart):
    mixed = [rng.choice([series] + 3 * [split_series(rng, series)]) for series in chart.series]
    return chart._replace(series=mixed)


def sharing_chart(rng):
    """One or two series name another, above or below them, and have values near its longest row."""
    named = random_series(rng)._replace(name="Wood 2025")
    most = max(row.value for row in named.rows)
    all_series = [named, random_series(rng)]
    for _ in range(rng.randint(1, 2)):
        series = random_series(rng)
        place = Decimal(1).scaleb(rng.choice([-1, 0, most.adjusted()]))
        values = [most * rng.randint(0, 100) / 100 // place * place for _ in series.rows]
        rows = [row._replace(value=value) for row, value in zip(series.rows, values)]
        all_series.append(series._replace(rows=rows, same_as=named.name))
    rng.shuffle(all_series)
    return random_page(rng, all_series)


def chart_file(chart):
    lines = [f"width: {chart.width}", f"title: {chart.title}", f"note: {chart.note}"]
    for series in chart.series:
        lines.append(f"series: {series.name}")
        for setting in ("counts", "block", "lines", "size", "fill"):
            lines.append(f"{setting}: {getattr(series, setting)}")
        if series.same_as:
            lines.append(f"unit: same as {series.same_as}")
        parts = [f"part: {color} {name}" for name, color in series.parts]
        lines += parts or [f"color: {series.color}"]
        for shape in series.drawing:
            for index, ring in enumerate(shape):
                corners = " ".join(f"{x},{y}" for x, y in ring)
                lines.append(f"{'hole' if index else 'outline'}: {corners}")
        for label, value, numbers in series.rows:
            lines.append(f"{label} = " + " + ".join(f"{number:f}" for number in numbers or [value]))
    return "\n".join(lines)
