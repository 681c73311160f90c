# Reviews

## 2027-01-07, at 208a54f
Tried, with examples/units.txt: about 165 small scripts and folders with a known answer, on imports, classes, cleaning steps, declarations and advice. Also folders with links, odd and non-UTF-8 names, repeats and one project inside another, a script from a pipe, and about 30 folders of real Python packages. Searching, ordering and counting a folder's scripts were right each time. Most of the bugs are in following imports. Reading the table wasn't tried beyond `name` lines.

Below, "passes" means `0 clashes`, exit code 0 and nothing on standard error. ACIMA is the line `def acima(p_psi): return p_psi > 5000`.

### Bugs, worst first
**1. A copy of a module elsewhere in the folder hides its clashes.**

    fpso/__init__.py           (empty)
    fpso/limites.py            ACIMA
    fpso/alarme.py             from fpso.limites import acima
                               def ler(whp_bar): return acima(whp_bar)
    fpso/old/fpso/limites.py   ACIMA

`unitcheck fpso` should report `fpso/alarme.py:2: passes bar for psi`, and does without the last file. The importer is in the package that it names, and both copies take psi anyway. With the copy, it passes. A copy in `build/lib/fpso/` does the same.

**2. Two scripts that import each other lose a clash, depending on their order.**

    cz/pocos.py    import alarme
                   ACIMA
    cz/alarme.py   import pocos
                   def ler(whp_bar): return pocos.acima(whp_bar)

Python runs this whichever is imported first, so the call should always be reported. `unitcheck cz` reports it. `unitcheck cz/pocos.py cz` passes, though reaching a script twice must never lose a clash (rule 12). With the two names swapped, the folder alone passes. A clash is also lost when the import is inside `ler`, and when a package's module reads a limit that its `__init__.py` sets after importing that module.

**3. Naming a package as `.` loses its imports.** Take the first three files of bug 1. `unitcheck fpso` reports the clash, and so do `../fpso` and the absolute path from inside it. `cd fpso; unitcheck .` checks the same three scripts and passes. The ticket offers `.` as a way to name a folder, so that imports are followed.

**4. A function that's named like its module isn't followed through its package.**

    hid/__init__.py   from .perda import perda
    hid/perda.py      def perda(q_m3d): return q_m3d
    s.py              from hid import perda
                      q_bpd = 1
                      print(perda(q_bpd))

In Python `perda` is the function, so `s.py:3: passes bbl/d for m^3/d` is due. The folder passes. It's reported once the module is renamed `calc.py`.

**5. An import can lead to a script that Python wouldn't load.**
- `pocos/s.py` has `import statistics` and `statistics.mean(ps_bar) > top_psi`, which is reported. Add an empty `relatorios/statistics.py`, and the folder passes. A `util/math.py` does the same to `math.fabs`. If that unrelated script has `def mean(ds_m): return sum(ds_m) / len(ds_m)`, the right line `x_bar = mean(ps_bar)`, after `from statistics import mean`, gets two reports (rule 2).
- With both `limites.py` and `limites/__init__.py`, Python loads the package. The program takes the file, so a bar passed to the package's psi parameter passes.
- `from lim import *` ignores `__all__`. If `lim` has a `TOP` in psi that `__all__` leaves out, the importer's own `TOP` in bar is replaced, and its right `whp_bar > TOP` is reported.

**6. A labeled dictionary loses its unit when the key is written out.**

    limites_psi = {"P-1": 5000}
    whp_bar > limites_psi["P-1"]
    whp_bar > limites_psi.get(poco)
    whp_bar > limites_psi[poco]

All three compare bar with psi (rule 1). Only the last is reported. `limites_psi["P-1"] = a_bar` passes too, while `limites_psi[poco] = a_bar` is reported. NOTES.md calls an unlabeled key unknown, but here the dictionary's name gives the unit.

**7. Four scripts of 12,000 lines in all use up the memory.** Name `solvers.py`, `ode/ode.py`, `ode/single.py` and `ode/systems.py` from sympy 1.14.0's `sympy/solvers`. Each alone takes 0.2 s and at most 35 MB. Together they passed 12 GB in 16 s, when I stopped the run. The whole folder (44 scripts, 47,000 lines), with `--units`, was killed on a 24 GB machine after 35 s, with no report. NOTES.md gives 3 to 5 GB for a million lines. An inherited folder may well have a copy of such a library in it.

**8. A call isn't checked if its function has a fallback.** After `try: from lim import acima` and `except ImportError: acima = None`, the call `acima(whp_bar)` passes. So it does if the `except`, or each side of an `if`, defines the function with the same `p_psi`. Every path that can make the call passes bar for psi.

**9. A method that's written above `__init__` misses a clash.** A class has `def run(self, whp_bar): self.w.check(whp_bar)` and `def __init__(self): self.w = W()`, and W has `def check(self, p_psi)`. It's reported with `__init__` first, and passes with `run` first. The order means nothing to Python.

### For the owner to decide
These look deliberate or are known limits. I saw each, and each could hurt.
- **An import that two scripts fit is dropped in silence.** `pocos/alarme.py` imports `limites` from the top of the folder, and its clash is reported until a `backup/limites.py` appears. Then the folder passes. A test expects this, but README.md and NOTES.md don't mention it. Should it be a warning, or exit code 2?
- **A link to a folder is passed over in silence,** so a folder passes with a clash behind the link.
- **A script that's hard-linked into two projects is checked against one.** `unitcheck hl/p2` reports a clash with p2's `limits.py`, and `unitcheck hl` passes.
- **Some advice leaves a wrong line that passes.** For `p_kpa = a_bar / 100 + b_bar / 100` it's to multiply by 100, which leaves the value 100 times too low. For `x_psi = p_bar * 14.7` it's to multiply by PSI_PER_BAR too, which leaves it 14.7 times too high.
- **These wrong lines pass:** `oil_m3d = liq_bpd * (1 - bsw) * (1 - loss)`, `p_kpa = p_bar * (100 + margin) / 100`, and `p_pa = rho_kg_m3 * G * h_m` after `G = 32.174`.
- **A unit is lost** through `df["x"] = df["p_bar"]` and `self.ps.append(p_bar)`, as NOTES.md says. It doesn't list these, which lose it too: `map(float, ps_bar)`, `filter(None, ps_bar)`, `np.around`, `np.nanstd`, `df[["p_bar"]]`, a parameter annotated with its class, and a subclass's limit that's compared in its base class's method.
- **These right scripts are reported:** `for tag, v in readings.items()` with `whp_bar = v` under one tag and `q_m3d = v` under another, and two programs in a folder that use one averaging class, one for bar and one for metres.
- **A mistyped `# Unitcheck: p = bar` is ignored,** so the clash that it would show passes.
- **A `._s.py` that macOS leaves behind is an unreadable script,** so its folder exits with 2. The ticket wants leftovers passed over, but also counts every name that ends in `.py`.
