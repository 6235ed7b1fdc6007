# Notes

## Open questions about the spec
- **What does "fit" mean?** We took it as: within the page's width, on no more lines than the series allows.
- **Should series share a unit?** We assumed not, since they count different things. Each has its own key, so readers can't compare rows of different series by their length.
- **What about negative values?** No number of icons shows one, so they're refused.

## Rules that must always hold
1. A row has as many whole icons as its value divided by the unit, rounded down, and a partial icon just when something is left over.
2. A partial icon shows its fraction by area. Holes aren't ink, and ink where outlines overlap counts once.
3. The unit always lets the longest row fit: no icon leaves the page or goes onto a line too many.
4. The unit that's chosen is a round number, and the key says what it is.
5. All icons in a series are the same size, and none covers another.
6. A mistake in the chart file is reported, and never drawn as a wrong chart.
