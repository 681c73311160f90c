# Reviews
Bugs 1, 6 and 10 have since been fixed, as have the first item of 5 and the tolerance in 13. NOTES.md has what's still open, as known limits.

## 2027-01-07, at 208a54f
Tried, with examples/units.txt: about 165 small scripts and folders with a known answer, on imports, classes, cleaning steps, declarations and advice. Also folders with links, odd and non-UTF-8 names, repeats and one project inside another, a script from a pipe, and about 30 folders of real Python packages. Searching, ordering and counting a folder's scripts were right each time. Most of the bugs are in following imports. Reading the table wasn't tried beyond `name` lines.

Below, "passes" means `0 clashes`, exit code 0 and nothing on standard error. ACIMA is the line `def acima(p_psi): return p_psi > 5000`.

### Bugs, worst first
**1. A copy of a module elsewhere in the folder hides its clashes.**

    fpso/__init__.py           (empty)
    fpso/limites.py            ACIMA
    fpso/alarme.py             from fpso.limites import acima
                               def ler(whp_bar): return acima(whp_bar)
    fpso/old/fpso/limites.py   ACIMA

`unitcheck fpso` should report `fpso/alarme.py:2: passes bar for psi`, and does without the last file. The importer is in the package that it names, and both copies take psi anyway. With the copy, it passes. A copy in `build/lib/fpso/` does the same.

**2. Two scripts that import each other lose a clash, depending on their order.**

    cz/pocos.py    import alarme
                   ACIMA
    cz/alarme.py   import pocos
                   def ler(whp_bar): return pocos.acima(whp_bar)

Python runs this whichever is imported first, so the call should always be reported. `unitcheck cz` reports it. `unitcheck cz/pocos.py cz` passes, though reaching a script twice must never lose a clash (rule 12). With the two names swapped, the folder alone passes. A clash is also lost when the import is inside `ler`, and when a package's module reads a limit that its `__init__.py` sets after importing that module.

**3. Naming a package as `.` loses its imports.** Take the first three files of bug 1. `unitcheck fpso` reports the clash, and so do `../fpso` and the absolute path from inside it. `cd fpso; unitcheck .` checks the same three scripts and passes. The ticket offers `.` as a way to name a folder, so that imports are followed.

**4. A function that's named like its module isn't followed through its package.**

    hid/__init__.py   from .perda import perda
    hid/perda.py      def perda(q_m3d): return q_m3d
    s.py              from hid import perda
                      q_bpd = 1
                      print(perda(q_bpd))

In Python `perda` is the function, so `s.py:3: passes bbl/d for m^3/d` is due. The folder passes. It's reported once the module is renamed `calc.py`.

**5. An import can lead to a script that Python wouldn't load.**
- `pocos/s.py` has `import statistics` and `statistics.mean(ps_bar) > top_psi`, which is reported. Add an empty `relatorios/statistics.py`, and the folder passes. A `util/math.py` does the same to `math.fabs`. If that unrelated script has `def mean(ds_m): return sum(ds_m) / len(ds_m)`, the right line `x_bar = mean(ps_bar)`, after `from statistics import mean`, gets two reports (rule 2).
- With both `limites.py` and `limites/__init__.py`, Python loads the package. The program takes the file, so a bar passed to the package's psi parameter passes.
- `from lim import *` ignores `__all__`. If `lim` has a `TOP` in psi that `__all__` leaves out, the importer's own `TOP` in bar is replaced, and its right `whp_bar > TOP` is reported.

**6. A labeled dictionary loses its unit when the key is written out.**

    limites_psi = {"P-1": 5000}
    whp_bar > limites_psi["P-1"]
    whp_bar > limites_psi.get(poco)
    whp_bar > limites_psi[poco]

All three compare bar with psi (rule 1). Only the last is reported. `limites_psi["P-1"] = a_bar` passes too, while `limites_psi[poco] = a_bar` is reported. NOTES.md calls an unlabeled key unknown, but here the dictionary's name gives the unit.

**7. Four scripts of 12,000 lines in all use up the memory.** Name `solvers.py`, `ode/ode.py`, `ode/single.py` and `ode/systems.py` from sympy 1.14.0's `sympy/solvers`. Each alone takes 0.2 s and at most 35 MB. Together they passed 12 GB in 16 s, when I stopped the run. The whole folder (44 scripts, 47,000 lines), with `--units`, was killed on a 24 GB machine after 35 s, with no report. NOTES.md gives 3 to 5 GB for a million lines. An inherited folder may well have a copy of such a library in it.

**8. A call isn't checked if its function has a fallback.** After `try: from lim import acima` and `except ImportError: acima = None`, the call `acima(whp_bar)` passes. So it does if the `except`, or each side of an `if`, defines the function with the same `p_psi`. Every path that can make the call passes bar for psi.

**9. A method that's written above `__init__` misses a clash.** A class has `def run(self, whp_bar): self.w.check(whp_bar)` and `def __init__(self): self.w = W()`, and W has `def check(self, p_psi)`. It's reported with `__init__` first, and passes with `run` first. The order means nothing to Python.

### For the owner to decide
These look deliberate or are known limits. I saw each, and each could hurt.
- **An import that two scripts fit is dropped in silence.** `pocos/alarme.py` imports `limites` from the top of the folder, and its clash is reported until a `backup/limites.py` appears. Then the folder passes. A test expects this, but README.md and NOTES.md don't mention it. Should it be a warning, or exit code 2?
- **A link to a folder is passed over in silence,** so a folder passes with a clash behind the link.
- **A script that's hard-linked into two projects is checked against one.** `unitcheck hl/p2` reports a clash with p2's `limits.py`, and `unitcheck hl` passes.
- **Some advice leaves a wrong line that passes.** For `p_kpa = a_bar / 100 + b_bar / 100` it's to multiply by 100, which leaves the value 100 times too low. For `x_psi = p_bar * 14.7` it's to multiply by PSI_PER_BAR too, which leaves it 14.7 times too high.
- **These wrong lines pass:** `oil_m3d = liq_bpd * (1 - bsw) * (1 - loss)`, `p_kpa = p_bar * (100 + margin) / 100`, and `p_pa = rho_kg_m3 * G * h_m` after `G = 32.174`.
- **A unit is lost** through `df["x"] = df["p_bar"]` and `self.ps.append(p_bar)`, as NOTES.md says. It doesn't list these, which lose it too: `map(float, ps_bar)`, `filter(None, ps_bar)`, `np.around`, `np.nanstd`, `df[["p_bar"]]`, a parameter annotated with its class, and a subclass's limit that's compared in its base class's method.
- **These right scripts are reported:** `for tag, v in readings.items()` with `whp_bar = v` under one tag and `q_m3d = v` under another, and two programs in a folder that use one averaging class, one for bar and one for metres.
- **A mistyped `# Unitcheck: p = bar` is ignored,** so the clash that it would show passes.
- **A `._s.py` that macOS leaves behind is an unreadable script,** so its folder exits with 2. The ticket wants leftovers passed over, but also counts every name that ends in `.py`.

## 2027-01-07, at 068b346
A second review of the same code, so the bugs above are still there, and these are numbered on from them. Tried, with examples/units.txt: about 390 small scripts with a known answer, on the table's constants, numbers, generators, dataclasses, inheritance, records and f-strings. Also 50 odd or malformed tables, 30 scripts built to be slow, and thousands of real Python files with suffixes put on their names at random. Nothing panicked. Malformed tables were refused with exit code 2, but for bug 17 and the last item below.

"Passes" is as above.

### Bugs, worst first
**10. A constant of the table loses its unit when it's scaled by a number.** With `constant MAWP = 5000 psi`:

    whp_bar > MAWP
    whp_bar > 0.9 * MAWP
    lim_bar = MAWP / 2

All three mix bar with psi (rule 1). Only the first is reported. The second is reported if the table has `name MAWP = psi` instead. With `constant RHO = 1025 kg/m^3` and `constant LDA = 1500 m`, `p_psi = RHO * G * LDA / 1e5` passes too, though its value is in bar.

**11. A generator that yields pairs hides a clash, and gets reports when it's right.**

    def ler(rows):
        for r in rows: yield r["whp_bar"], r["top_psi"]
    for p, top in ler(rows): print(p > top)

Line 3 compares bar with psi, and is reported if `ler` returns a list of the same pairs. As written, it passes. The right `for whp_bar, top_psi in ler(rows): pass` gets two reports, which say to convert each column to the other's unit (rule 2).

**12. A dataclass's arguments can be matched to the wrong fields.**

    @dataclass
    class Poco:
        MAX_PSI: ClassVar[float] = 5000
        whp_bar: float
    Poco(x_psi)
    Poco(x_bar)

Python gives the argument to `whp_bar`, so line 5 is wrong and line 6 is right. Line 5 passes, and line 6 is reported with the advice to multiply by PSI_PER_BAR, which puts psi in `whp_bar`. Right calls are also reported after a `field(init=False)`, and where a subclass gives an inherited field a new default and adds another.

**13. A relative tolerance of `1e-5` is reported, with advice that ruins it.** `abs(a_m - b_m) < 1e-5 * b_m` has only metres in it, and should pass as it does with `1e-4` (rule 2). It gets `compares m*bar/Pa with m`, and the advice to multiply by PA_PER_BAR, which makes the tolerance 100%. `TOL = 1e-5` does the same, and so does a step `h = 1e-5 * x` in a function with no unit at all. NOTES.md says that a number may stand for a conversion's inverse, but `c_m = 1e5 * b_m` passes, since no side has bar or Pa. The volume of a 12-inch pipe, `vol_m3 = 3.1416 * diam ** 2 / 4 * L_m` after `diam = 0.3048`, is reported too.

**14. Any `.add(...)` on an object of unknown class is taken for a sum.**

    def f(out, whp_bar, top_psi):
        out.add("whp", whp_bar)
        out.add("top", top_psi)

This only puts two rows in a report, so it should pass (rule 2). It gets `adds psi to bar`, and the advice to convert `top_psi`. Adding a pressure and a depth to `self.seen` after `self.seen = set()` is reported too.

**15. Two columns or parts of a record are forced to share a unit.**

    for poco in pocos:
        p_bar = df[poco + ".PT"]
        q_m3d = df[poco + ".FT"]

These are different columns of unknown unit, so it should pass (rules 2 and 4), as it does with `df[f"{poco}.PT"]` and `df[f"{poco}.FT"]`. It gets `assigns bar to m^3/d`. So does `for tp, tq in tags:` with `df[tp]` and `df[tq]`. So does `ps_bar = row[:3]` beside `qs_m3d = row[3:]`, though `row[0:3]` and `row[3:6]` pass.

**16. A named factor with pi in it hides a missing conversion.** After `K = math.pi / 4`, `a_ft2 = K * d_m ** 2` passes. It puts m² in ft², and is reported after `K = 0.7854`. `K = 2 ** 0.5` hides `p_psi = p_bar * K` in the same way. NOTES.md says that a variable that's given a number and solved as a conversion is reported.

**17. `unit yp = lbf/100 ft^2` is silently read as lbf·ft²/100.** That's how a mud's yield point is written. It should be read as lbf/(100 ft²), or be refused as `psi/m s` is. With `suffix _yp = yp`, the right `tau_pa = tau_yp * 0.4788` is reported, with "no conversion exists". It passes once the table has the parentheses. `psi/100 ft` goes the same way.

**18. A script of 3,000 `append` lines uses up the memory.** Take `T = []`, and then lines such as `T.append((10.0, 1.5, 120.3))`, as in an exported well survey. 1,000 lines take 1.8 GB, and 2,000 take 7.3 GB and 14 s. 3,000 passed 12 GB, when I stopped the run. The same 3,000 rows in one list take 0.3 s and 41 MB.

### For the owner to decide
I saw each of these, and each could hurt. They look deliberate, or like limits that NOTES.md doesn't list.
- **A decimal comma loses the unit.** `float(row["p_bar"].replace(",", ".")) > top_psi` passes, and so do `.strip()` and pandas' `.str.replace(",", ".").astype(float)`. Without that step it's reported. Brazilian data will often be read this way.
- **A converted number fits any unit.** `whp_bar > 200 * PSI_PER_BAR` passes, though the right side can hardly be meant as anything but psi.
- **Two named margins hide a clash.** `p_psi = p_bar * K * J` passes after `K = 1.1` and `J = 2`. With just K it's reported.
- **A call of a method with a `p_psi` isn't checked** after `with W() as w`, or if `w` is `W()` on one path and `None` on another. Nor is one of a `namedtuple("W", "p_psi")`, or of an object with `__call__`.
- **These wrong lines pass:** `limites_psi = {"P-1": a_bar}`, `max(b_psi, *ps_bar)`, `np.interp(d_ft, xp=ds_m, fp=ps_bar)`, and `ds_ft = np.arange(10) * step_m`.
- **These right scripts are reported:** the daily mean `media_m3h = sum(horarias_m3h) / 24`, with the advice to multiply by 24 again; `set(limites_psi) - set(pressoes_bar)` on two dictionaries keyed by well; and two subclasses that each set their base's `limit = None`, one in bar and one in metres.
- **A table that declares nothing passes every script,** as an empty file does, or the example table with its lines ended by a lone carriage return. A no-break space just after a suffix or a name, as pasted text may have, becomes part of it, so that it silently labels nothing.
