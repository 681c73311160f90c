# Notes
These are the rules that SPEC.md and README.md don't give, after those that must always hold. README.md explains the words that they use. There are no open questions.

## Rules that must always hold
The exceptions are described under [Known limits](#known-limits).

1. Adding or comparing different units is always reported, even when both measure pressure. A cleaning step, a loop, a number that scales a constant, the way that a dictionary's key is written or a decimal comma never hides that. The exceptions are under "A clash is missed". Among them are two named margins on a constant, a key of an unlabeled parameter, and `replace(COMMA, ".")`.
2. A script whose units agree, or that converts by the right number, gets no report, and so no advice to convert again. That holds whether it divides by a number or multiplies by its inverse. The exceptions are under "A right script is reported".
3. Exponents and conversion ratios are exact fractions, and are never rounded.
4. A variable with too little evidence stays unknown. The exception is that two columns whose keys move with one loop, or two open slices of a record, are given one unit.
5. A clash comes with the lines that established both sides. The exception is the line that made a number in a cube a plain factor.
6. A suggested conversion goes the right way. Doing what a suggestion says removes the clash, also with a declaration, a water cut or a margin in the product. It keeps a count in the result, and never just cancels a conversion that it calls wrong-way. The exceptions are under "The advice is bad".
7. Checking a script never runs it or changes a file. A script that couldn't be read, or whose comment is refused, never passes as clean.
8. A ratio of two different units of one kind never passes against a nonzero number, unless it's marked as real or that number is its conversion. The exceptions are the ratios with margins or named numbers in them, under "A clash is missed".
9. What's declared has its unit wherever it's used, and a clash that rests on a declaration cites it. The exceptions are a `case` pattern, and a name in the table that has a no-break space after it.
10. A folder gets the same report as naming its scripts one by one, in the byte order of their paths below it. Reaching a script twice never repeats a clash or loses one. The exceptions are scripts that import each other, and a script that's linked into two folders.
11. An import that several scripts fit is followed or is an error, and is never dropped in silence.

## Other rules
### Names
- The longest suffix that fits a name labels it, in any case. Case only matters between suffixes such as `_mPa` and `_MPa`.
- `x_bar_per_m` is bar/m, `psi_from_bar` is psi, and the variable `BAR_TO_PSI` is psi/bar. `cost_per_bbl` has no label.

### Declarations
- A `name` in the table labels just that name, so `name whp` says nothing of `whp_per_m`. Unless it's in quotes, it also labels the name as Python respells it, as it does `µ`.
- A comment's line is the one that it's on, even in a statement of several lines. It begins with just `unitcheck:`, in lower case. Of two that give one variable the same unit, the first is cited.
- `# unitcheck: p = bar` on a line of its own is refused, since it names nothing on its line. After another `#`, as in `# # unitcheck: p = bar`, it's commented out and declares nothing.
- A comment may declare the `top` of `from limits import top`, or of a class's `top: float`. It may not declare a function, a class, a module, or an attribute such as `self.top`.
- Variables are told apart as Python does it, so a lambda's parameter and a comprehension's variable are their own, and `global` and `nonlocal` are followed. A comment declares each variable of that name that its line assigns.
- A class's declared variable is labeled as an attribute of that class, its instances and its subclasses, unless a subclass has its own.
- An import under the variable's own name, or by `*`, brings its declaration, unless the importer has a comment for it. A name after `as` is another variable, which is given the value.
- A declared number is like a labeled name, so `2 * 30` is days if 30 is, and `200 * 14.5038` is psi/bar if just 14.5038 is declared so. As an exponent or a position it still has its value.
- A declaration doesn't mark a ratio as real. So `14.7 = psi/bar` is reported as a wrong conversion, once for its line, and so is `k = 14.7` if k is declared so. A declared ratio may be given zero, and any value if a suffix marks it as real, even where the table lists it as a conversion. Each number of a list that's written out and given to such a name is checked, but of a choice or a loop's items just the first.
- A name or a number that's declared as one of the table's conversions may be called wrong-way. A variable that's only given such a number isn't, so its advice is a factor.
- A suggestion spells its own number otherwise if the line has declared it, as in `1.0 / PSI_PER_BAR`.

### Numbers
- A bare number takes the unit of what it's added to, compared with or stored in, unless that's a ratio as below. As a factor it has no unit, unless it's the value of one of the table's constants. So `p_bar = 0.0981 * depth_m` is reported until that gradient has a name.
- A number stands for a constant, or for a conversion's inverse, if it's within 0.1% of it. A whole value has to be exact, and one near 1 has to be closer, so that 1.02 stays a margin. A number that fits two constants with different units is unknown.
- Where two sides would clash, a bare factor is read as the ratio that's needed, or as a constant's inverse, if it's that close and they then agree. So are several whose product is that ratio, as in `p_bar * 100 * 1000`. Only the six that are furthest from 1 can be read so, and at most four at once.
- A whole number that's read as a conversion is a plain count instead if neither side is then written with either of that conversion's two units. Where the sides still clash, the report is as for any other number, and `--units` follows the same rule. So `24 * stage_bar` is bar, while `daily_m3d = 24 * q_m3d` is reported. A unit that's another name for a rate, as `bpd` may be for bbl/d, counts as written with its divisor.
- The inverse of a whole conversion, such as 1e-5 or 0.04167, is treated as that whole number is when it divides, bare or named. So the tolerance in `abs(a_m - b_m) < 1e-5 * b_m` passes.
- The first unit that a product meets and can agree with is its unit from then on. A function's product is one product in all the calls whose arguments give it the same unit.
- A number that's passed to a function, or named in one, takes whatever unit each call needs.
- A variable that's given a number, and is then solved as a conversion, is reported unless it has that value, whether or not the table lists the conversion. So is a wrong value for a name such as `BAR_TO_KPA` or `KPA_PER_BAR`. A real ratio may have any value, unless the table lists it as a conversion or its name has `to` in it, and a number that meets a real ratio is one. These count as clashes. An attribute or a parameter is a variable here, and of a list or a choice of numbers, the first that isn't zero is checked.
- An exponent has to be written in numbers, and is taken exactly: `1 / 3` is a cube root, and `0.333` isn't. Any other exponent gives an unknown unit, as does a power of over 65,536 bits, which the table refuses.

### Scaled constants
- A scaled constant is arithmetic on numbers and at least one of the table's constants, by name. A conversion, or a constant that's a pure number, only counts as one of the numbers.
- As a factor it has the unit of its constants. Anywhere else, and once a variable or a parameter holds it, it takes that unit when it first meets that kind of quantity. If it meets another kind first, it's a named number with that other unit. Until then `--units` calls it unknown.
- Two of one kind are compared by their constants' units, and may both still lack what their numbers supply, as `1030 * G` and `850 * G` do.
- One of its numbers that has another constant's value is read as that constant if that gives the kind that it meets, as in `RHO * 9.81 * LDA`, and otherwise as a plain factor.
- One constant over another of its kind in another unit is a ratio, scaled or not.

### Ratios
- A ratio whose units cancel in kind but not in size clashes with a bare number in a comparison, a sum or a difference, as in `min`, `clip` or `isclose`. The number is then a pure number, as are `math.pi` and `len(xs)`.
- The number may be zero or the ratio's conversion, or have that as a factor, as `0.9 / PSI_PER_BAR` does. A variable that's been given a number isn't a ratio here, so `k = 100` may convert and still be compared with 1.
- A named number whose unit is all that's unknown in such a ratio is checked as the conversion that's missing, as in `margin * whp_bar / rating_psi > 1`.
- The suggestion converts the ratio, by converting its item in a loop over mixed ones. In a function, the ratio's own line is reported, once for each unit that the calls give it.
- A suffix marks a ratio as real either way round, but only a ratio of its own kind, so one for percent or cm/m doesn't cover kPa/bar.
- A ratio is also real if it's straight from a name that labels it, such as `gor_scf_per_bbl`. It still is after an assignment, a call, a cleaning step or a sum, but not after a product or a power. A name of just two units, such as `SCF_PER_BBL`, doesn't mark it.

### Water cuts and margins
- A value of unknown unit that meets a nonzero bare number, as under Ratios, is a pure number if a product that it's a factor of would make it a ratio that isn't real. So is one whose sum with the number would be such a ratio, as in `a_bar / b_psi > 1 + margin`. It may be a variable, a parameter, an attribute, a column or a key, and the number may be on any line.
- It's then pure on every line, and its side cites the first such number in the order of the scripts' lines. A value that another line has already solved cites that line instead.
- A function's own value is pure in just the calls that would make it a ratio, and the calling line is reported. A number that's passed for it is reported as a wrong conversion instead.
- Reads of a column, a key or an attribute are one value here if they're of the same object and name, until it's assigned something other than itself cleaned or scaled. One that the scripts give that very ratio or conversion, or a named number, stays unknown.
- Once `margin` is pure, by these rules or by a declaration, the 100 in `1 + margin / 100` is a plain factor, and isn't called wrong-way.

### Variables
- A labeled variable always has its label's unit. Any other has the unit of its latest value.
- Paths that leave a variable in different known units clash if it's read afterward. So do a function's results, and the sides of an `or` that isn't just a condition.
- A name for infinity or NaN suits every unit, unless the script assigns it again. A name for any other number, even 0, has one unit.
- A `%` whose left side has an unknown unit may be formatting, so it gives that side none, and its result is unknown unless the right side is a bare number.
- After a clash, a sum has its left side's unit.
- An `except` block sees the variables as they were before its `try`.
- An attribute has one unit in all instances of its class, and so does an outer variable that a function reads or sets.
- A property takes what its setter does, or else the unit that it gives.

### Dictionaries and lists
- What's read or stored by key has the dictionary's unit, unless the key is a text with a label. That goes for `get`, `pop` and `setdefault` too, and for the entries of a `{…}` that's assigned to the dictionary or given to its `update`. So `limites_psi = {"P-1": a_bar}` is reported.
- A dictionary's label follows it through assignments, calls and attributes, but an unlabeled variable that holds it may be converted in place. A frame that only has a unit because some of its columns met one gives none to a key that's written out.
- Any other unlabeled key, or an unlabeled attribute of an object whose class isn't known, is unknown each time it's read, unless it's pure as above.
- So is a part of what may be a record, as in `row[0]`, `line[8:16]` or `float(line[8:])`, unless the whole is known to have one unit. An index that moves with a loop passes over items of one unit.
- A list or a tuple may mix units until it's summed, sorted without a key, given to a labeled name, or compared with or subtracted from something of one unit.
- Replacing or removing a list's member at a fixed position is followed exactly. A loop that stores what it made of a member, as in `xs[i] = xs[i] * k`, converts all the members of that unit.
- `+` with a list is taken to join lists, so `xs + a_psi` is a mixed list and not yet a clash. A list of several values times a labeled name may be repeated or multiplied, so it's unknown.

### Loops
- A loop or a comprehension over items that don't share a unit is checked as if it were written out for each item, also through `zip`, `enumerate` and `range(len(xs))`. `--units` calls a variable unknown if its unit differs between the passes.
- A clash in a pass is reported for each odd item, cites the loop's line, and suggests converting that item. A side that has its item's unit is named as the item. Of two items, the later is the odd one. A parameter that gets its unit from an item counts as that item.
- A pass skips a branch that its item's literals rule out, as in `if unit == "bar"`, `if i in (0, 1)` or `if not is_metric`. Under any other condition, every item may take either branch.
- A slice with fixed bounds has just the members that it selects. A loop treats a member that may have been replaced or removed as unknown, while a `sum` or a comparison still counts it.
- Where such loops nest and would take over 1,000 passes, each item of each is still checked, but not each combination of them.
- A function is checked again for each mixed list that it's given, so a loop or a `sum` in it sees the items. The values of an unlabeled dictionary, and of `*args`, are unknown.

### Reports
- If turning one factor over would make the sides agree, the suggestion is just to do that. The factor has to be one of the table's conversions, by name or value, or its product's only bare number. Of several, the last written is named, and a product remembers six.
- A factor isn't called wrong-way once its product has agreed with a unit as it stands, in any call or pass, and a number in such a product no longer counts as another bare one. Nor is one that just some of a list's members have, or one whose turning needs another number to be read otherwise than an earlier line or call reads it.
- The line that made a bare number a plain factor is cited only if that number, alone or with others, could have been the conversion that some clash lacks. Only its first and second powers and its square root are tried.
- A conversion that the table lacks is suggested as a line to add, raised until it has no root in it. It's suggested as a bare number instead if a plain factor in the scripts would then be read as it.

### Calls and cleaning steps
- A function is solved afresh for each call. A recursive call, or a call of a function that's in none of the scripts, is checked only by labels.
- The usual builtins, and functions and methods of math, numpy and pandas, are known. src/library.stet lists them. `log`, `exp` and `sin` accept any unit. `np` and `pd` are those libraries even if their import isn't seen.
- A step that only drops, fills, orders, selects, smooths or repackages values keeps the unit, as does a mean, sum, minimum or maximum after `rolling`, `resample` or `groupby`. A `count` has an unknown unit.
- `strip`, `lstrip` and `rstrip` keep the unit, whatever they strip. So does a `replace` or a `re.sub` that only swaps or removes commas, points or white space, if both its texts are written out. That also goes for a column's `.str`, and for `str(x)` unless a comma is put in, as for printing. Any other change to a text leaves its unit unknown.
- The key of `df.loc[rows, "whp_bar"]` is a label, whether it's read or assigned.
- `add`, `sub`, `mul`, `div`, `gt`, `ge`, `lt`, `le`, `eq`, `ne` and `between` work like their operators.
- A default, as in `row.get("p_bar", x)` or `max(xs, default=x)`, needs the unit of the value that it stands in for, and so does an absolute tolerance. One whose unit is unknown may serve for any.
- A filling value, each limit of `clip` and the start of a `sum` need the data's unit, by position or by keyword.

### Scripts and imports
- A script has to parse in the Python that the program was built with. One that isn't UTF-8 needs a coding comment, as Python requires.
- An import leads to a script or an `__init__.py`. A relative import leads only where its dots say. That, and which folders are above a script, go by the paths as they're named, so no relative path is above an absolute one. The standard modules are those of the Python that the program was built with.
- `from lib import x` means the script `lib/x.py`, unless a nearer `lib` has a variable x. Where several packages fit `lib`, `import lib.x` means the one that has x in it.
- An import that several scripts fit is an error even if nothing uses it. It's named once for its statement, by that statement's first line.
- A script that's reached twice imports and is imported by each of its paths. Where they disagree, a symbolic link comes last. Then the one that finds the nearer script decides, and then the first.
- A script that can't be read is named on standard error, once, and the others are still checked.

### Folders
- Anything but a folder is a script if its name ends in `.py`, in lower case, even if it begins with a dot. So a broken link or a pipe with such a name is a script that can't be read.
- A folder that's skipped needn't be readable.
- A link that leads out of its folder is no error if another named folder holds both it and its file. If a link to a folder is named with a slash after it, it has to be spelled from the same start as its folder to clear its error.
- A named folder whose scripts were all reached earlier isn't an error. One whose scripts are all in skipped folders is.

## Known limits
### A clash is missed
A factor or a number may supply the missing conversion:
- A factor that meets no bare number may be the conversion, as in `x_psi = p_bar * factor`. So may a margin that nothing makes a ratio, as in `a_bar * (1 + margin) / b_psi > 1`, and a water cut beside a named margin.
- Two water cuts or margins in one product pass, as in `oil_m3d = liq_bpd * (1 - bsw) * (1 - loss)`, since the product alone makes neither a ratio. Declaring either of them as 1 settles it.
- So do two named margins, on a value or on a constant, as in `p_psi = p_bar * K * J` or `whp_bar > K * J * MAWP` after `K = 1.1` and `J = 2`.
- So does one named factor with pi or a root in it, as in `a_ft2 = K * d_m ** 2` after `K = math.pi / 4`, or `whp_bar > K * MAWP` after `K = 2 ** 0.5`.
- A ratio passes against a number if it has two named numbers in it, or one that's named in the ratio's own function, as in `k = 1.1; return p * k / top > 1`.
- A value may be the conversion if the number that it meets is that conversion, so `daily_m3d = q_m3h * (24 - stopped)` passes, and so does the wrong `p_kpa = p_bar * (100 + margin) / 100`. Declaring the value or the number settles it.
- A water cut that's a column of a function's parameter may be the conversion if it only meets its number in the caller, or the other way round.
- Bar times a percentage is kPa. So after a right line with `1 - bsw / 100` in it, that 100 may be read as the conversion in `p_kpa = p_bar * bsw`.
- A converted number fits any unit, so `whp_bar > 200 * PSI_PER_BAR` passes.
- Against another kind of quantity, nothing checks what a constant's numbers supply, so `p_psi = 1030 * G * LDA / 1e5` passes though it's in bar.
- A constant's value isn't checked. `G = 32.174` passes, and is taken as the table's m/s².

These values have an unknown unit:
- An unlabeled column or key, even after `df["x"] = df["p_bar"]`, and `df[["p_bar"]]`.
- What's appended to an attribute or an outer variable, as in `self.ps.append(p_bar)`.
- A fixed position of an unlabeled parameter, as in `def drop(xs): return xs[-1] - xs[0]`, or a key of one that doesn't move with a loop, even if a labeled dictionary is passed for it.
- A list of several numbers times a constant or a labeled name, as in `np.array([0.8, 0.9]) * MAWP`, and `np.arange(10) * step_m`.
- A product of an array in which just some members have a count, as in `np.array([24 * a_bar, b_bar]) * k`.
- A product with a comparison, as in `p_bar * (p_bar > 0)`, and what `in` searches, unless it's written out.
- What a dictionary comprehension stores, and what `map`, `filter`, `np.around` and `np.nanstd` return.
- An object or a function that's passed as an argument, as to `apply`, even for a parameter that's annotated with its class.
- What's passed by `*args`, as in `max(b_psi, *ps_bar)`.
- A text whose decimal comma is replaced in another way, as by `replace(COMMA, ".")`, `translate` or `locale.atof`.
- In an `except` or a `finally`, what the `try` had set before it was left.
- The members of the pairs that a generator yields, so `for p, top in ler(rows): print(p > top)` passes after `yield r["whp_bar"], r["top_psi"]`.
- A subclass's limit, where a method of its base class compares it.

These aren't checked:
- A call of a function that has a fallback, as after `except ImportError: acima = None`, or that's defined on each side of an `if`.
- A call such as `self.w.check(whp_bar)`, in a method that's above the one that sets `self.w`.
- A call of a method after `with W() as w`, or after an `if` statement that leaves `w` as `None` on one path.
- A call of a `namedtuple` or of an object with `__call__`, and `np.interp(d_ft, xp=ds_m, fp=ps_bar)`, whose data is passed by keyword.
- A `case` pattern, which isn't compared with its subject even if it's a labeled name or a declared number.

An import may be lost or go astray:
- Between two scripts that import each other, a call may go unchecked, depending on which is named first. So may a limit that a package's `__init__.py` sets after it imports the module that reads it.
- A package that's named as `.` from inside it loses the imports that go by its own name, such as `from fpso.limites import acima`.
- A function that's named like its module isn't followed through its package, as in `from hid import perda`, where `hid/__init__.py` has `from .perda import perda`.
- `limites.py` is taken before a `limites/__init__.py` beside it, though Python loads the package.
- A script that's linked into two folders is one script, by a hard link too. So if each folder has its own `limits.py`, the script is checked against just one of them.
- The scripts behind a link to a folder go unchecked in silence, if the link has a dot in its name or leads into a skipped folder.

A label may be lost in silence:
- A table that declares nothing passes every script, as does one whose lines end in a lone carriage return.
- A no-break space after a suffix or a name in the table becomes part of it, so that it labels nothing.
- A mistyped `# Unitcheck: p = bar` is ignored.

### A right script is reported
- A tolerance of `1e-5 * b_bar` against bar is read as the conversion, until its number is declared.
- The daily mean `media_m3h = sum(horarias_m3h) / 24` is read as a conversion, and so is a length that has a conversion's value and is then a factor, as after `diam = 0.3048`.
- After `gor = df["gor_scf_per_bbl"]`, `gor > 500` passes, while `1.1 * gor > 500` is reported until the table has a suffix for scf/bbl.
- A frame with a suffix labels all its unlabeled columns, so `df_bar["tempo"]` is bar. And `set(limites_psi) - set(pressoes_bar)` is reported, though it only has the dictionaries' keys.
- One name can't have two units. So these are reported: one `ZERO` or `EPSILON` that meets two, a loop's variable that has one unit under one tag and another under another, one class that averages both bar and metres, and two subclasses that each set their base's `limit = None`.
- Conditions aren't matched up, as where `if metric:` chooses both a value and its limit, or in `if unit == "psi" and p > top_psi` in a loop over mixed items.
- Two columns whose keys move with one loop are given one unit, as `df[poco + ".PT"]` and `df[poco + ".FT"]` are, and `row[i]` and `row[i + 1]`. So are two open slices of a record, such as `row[:3]` and `row[3:]`, even through a helper that replaces their decimal commas.
- `.add(...)` on an object of unknown class is taken for a sum, as in `out.add("whp", whp_bar)` and then `out.add("top", top_psi)`.
- Unpacking a generator's pairs into labeled names is reported, as in `for whp_bar, top_psi in ler(rows)`.
- A dataclass's arguments go to the wrong fields after a `ClassVar`, a `field(init=False)` or an inherited field that's given a new default. A wrong call may then pass, too.
- `from lim import *` ignores `__all__`, so a name that it leaves out still replaces the importer's own.
- The table reads `lbf/100 ft^2` as lbf·ft²/100, and `psi/100 ft` likewise. Write `lbf/(100 ft^2)`.

### The advice is bad
- For the right scripts above, the advice would make them wrong. It would make the tolerance of `1e-5 * b_bar` 100%, and multiply the daily mean by 24 again.
- A number that's meant as a conversion, and isn't close enough to it, stays in the product. For `x_psi = p_bar * 14.7` the advice is to multiply by PSI_PER_BAR as well, which leaves the value 14.7 times too high.
- Some wrong-way conversions aren't named, so their advice is to multiply by 100, which leaves a line that passes and is 100 times too low. That goes for `a_bar / 100 + b_bar / 100`, where two factors have to be turned, and for `24 * stage_bar / 100` or `p_psi / 14.5038 / 100`, where the 100 isn't the only bare number.
- The 100 of a percentage may be called wrong-way, as in `tolerance_kpa = rating_bar / 100`, or in `p_bar = p_kpa * bsw` after a right line with `1 - bsw / 100` in it.
- If another call has made the 100 in `def scaled(p): return p * 100` a conversion from bar, then converting a loop's item to bar, as suggested, makes `scaled(x)` kPa, and its line may still clash.
- The line that made a number a plain factor isn't cited for a cube. After `x = (d_ft * 12) ** 3` and `x + v_ft3`, a clash of x with in³ leaves out the second line.

### A run fails
- All the scripts are held in memory together, at 3 to 5 GB for a million lines. So a folder with a whole Python installation in it, which has no `pyvenv.cfg`, can run out of memory.
- So can a few scripts that call each other heavily. Four of sympy's solvers, with 12,000 lines in all, take over 12 GB.
- So can some thousands of lines such as `T.append((10.0, 1.5, 120.3))`, since 2,000 take 7 GB. The same rows in one list take little.
- A chain of many thousands of nested calls, far more than Python runs, stops the checker with a stack overflow.
- A `._s.py` that macOS leaves behind is a script that can't be read, so its folder exits with 2.
