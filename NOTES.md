# Notes

## Open questions about the spec
- **What limits a shelf?** The spec speaks of both "a dozen kinds" and "shelf widths". Here each product has a width and the shelf has one, and a limit on kinds is optional. A product takes one facing.
- **What is a "permitted swap"?** Here it exchanges one product of the range that isn't required for one outside it, such that the range still fits.
- **What about purchases of a product that has no width,** such as one that's discontinued? Here it can't be chosen, its buyers still count as shoppers, and a warning names it.

## Rules that always hold
1. The reach is the number of different shoppers who bought something in the range. Nobody is counted twice or left out.
2. The range fits the shelf, in width and in number of kinds, and has no product twice.
3. The range has every required product.
4. A conflict is reported exactly when the required products don't fit, and then no range is proposed.
5. No single permitted swap, and no product that still fits, would reach more shoppers.
6. The shoppers listed under a product are exactly those who bought it and nothing else in the range.
