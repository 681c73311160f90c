# Notes

## Open questions
- The spec doesn't say what a bare number is. Here it takes the unit of what it's added to, compared with or stored in. As a factor it has no unit, unless it's the value of one of the table's constants. So `p_bar = 0.0981 * depth_m` is reported until that gradient has a name.
- Is `Pa` a different unit from `kg/(m*s^2)`? Here it isn't: two units are the same if they measure the same thing and have exactly the same size.
- Units with an offset (°C and K, gauge and absolute pressure) aren't in the spec. The table has only ratios, so they either share a unit or have no conversion.

## Rules that must always hold
1. Adding or comparing different units is always reported, even when both measure pressure.
2. A script whose units agree gets no report.
3. Exponents and conversion ratios are exact fractions, and are never rounded.
4. A variable with too little evidence stays unknown.
5. A clash comes with the lines that established both sides.
6. A suggested conversion goes the right way, and applying it removes the clash.
7. Checking a script never runs it or changes a file, and a script that couldn't be read never passes as clean.
