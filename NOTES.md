# Notes

## Open questions
- If every reading is the same, there is no variation to divide, and no shares could honestly total
  one hundred. The program prints no shares, and says that the gauge is too coarse.
- Should an incomplete study get estimated shares? It doesn't: the formulas assume equal numbers of
  readings. It gets its list of missing combinations, and its chart with the gaps marked.

## Rules that must always hold
1. Every reading appears once, under its own part and inspector.
2. The printed shares total one hundred, and none is negative.
3. An incomplete study is reported with all of its missing combinations, and never gets a verdict.
4. A gauge too coarse to show any variation is never praised.
5. Variation is put down to the source that it came from, whatever the unit or the zero point.
6. An inspector who struggles with a part is pointed out, and colleagues who agree aren't blamed.
