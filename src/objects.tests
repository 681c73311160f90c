import ./main { run_script }
import ./samples { clashes, pascals, vessel_table }

const well = """
  class Well:
    def __init__(self, depth):
      self.depth = depth
    def below(self, level):
      return level > self.depth
    @property
    def half(self):
      return self.depth / 2
    @staticmethod
    def check(p_bar):
      pass
    @classmethod
    def make(cls, depth):
      return cls(depth)

  """

test "an attribute carries its unit from one method to another" {
  expect clashes("{well}w = Well(a_m)\nw.below(b_m)\nw.below(b_ft)") == ["17: passes ft for m"]
  expect clashes("{well}Well.make(a_m).half + b_ft") == ["15: adds ft to m"]
  expect clashes("{well}w = Well(3)\nw.depth = a_m\nWell.below(w, b_ft)") == ["17: passes ft for m"]
  expect clashes("{well}Well(1).check(a_psi)") == ["15: passes psi for bar"]
}

test "all the instances of a class share each attribute's unit" {
  expect clashes("{well}Well(a_m)\nWell(b_ft)") == ["16: passes ft for m"]
  expect clashes("{well}class Deep(Well):\n  pass\nDeep(a_m).depth + b_ft") == ["17: adds ft to m"]
}

test "an attribute may hold another object" {
  code = "class Rig:\n def __init__(self):\n  self.well = Well(a_m)\nRig().well.depth + b_ft"
  expect clashes("{well}{code}") == ["18: adds ft to m"]
}

test "a dataclass's fields are set by position or by name" {
  reading = "@dataclass\nclass Reading:\n p_bar: float\n depth: float = 0\n"
  expect clashes("{reading}Reading(a_psi)") == ["5: assigns psi to bar"]
  expect clashes("{reading}Reading(1, depth=a_m).depth + b_ft") == ["5: adds ft to m"]
}

test "a method doesn't see its class's variables by their bare names" {
  expect clashes("x = a_m\nclass C:\n x = b_s\n def f(self):\n  return x + c_m + self.x")
    == ["5: adds s to m"]
}

test "a call through super, and a property that can be set, are checked" {
  expect clashes(
    "class A:\n def __init__(self, p_bar): pass\n"
      + "class B(A):\n def __init__(self, q_psi): super().__init__(q_psi)"
  ) == ["4: passes psi for bar"]
  gauge = "class G:\n @property\n def p_bar(self): pass\n @p_bar.setter\n def p_bar(self, v): pass"
  expect clashes("{gauge}\nG().p_bar > a_psi") == ["6: compares psi with bar"]
  expect clashes("{gauge}\nG().p_bar = a_psi") == ["6: assigns psi to bar"]
}

// Each is the body of a class whose `$` is in bar.
const members: List<Text> = [
  "def __init__(self): self.$ = a_bar",
  "@property\n def $(self): return a_bar",
  "@functools.cached_property\n def $(self): return a_bar",
  "@property\n def $(self): return self.v_bar\n @$.setter\n def $(self, v): self.v_bar = v",
  "@property\n def $(self): return a_bar\n @$.deleter\n def $(self): pass",
]

test "however a class has a value, it clashes with just the other units, wherever it's used" {
  (name, other) = (each("p", "p_bar"), each("x_bar", "x_psi"))
  class = "class A:\n {members[each(0..members.size)]}\nclass Mixin: pass\n"
  use = each(
    "A().$ > ?",
    "A().$ = ?",
    "class B(Mixin, A):\n def f(self): self.$ -= ?",
    "class B(Mixin, A):\n def f(self): return super().$ + ?",
  )

  found = clashes("{class}{use}".replace("$", name).replace("?", other))
  expect found.size == if other == "x_bar" { 0 } else { 1 }
}

test "however a base's method is called, its argument and its result are checked" {
  other = each("x_bar", "x_psi")
  class = "class A:\n def f(self, p): return p + a_bar\nclass Mixin: pass\nclass B(Mixin, A):\n"
  call = each("A.f(self, $)", "super().f($)", "super(B, self).f($)")
  use = each(call.replace("$", other), "{call.replace("$", "1")} + {other}")
  found = clashes("{class} def {each("f", "g")}(self): {use}")
  expect found.size == if other == "x_bar" { 0 } else { 1 }
}

test "an attribute cites the line of the method that set it" {
  code = """
    class Poco:
        def __init__(self):
            self.topo = pmta_psi
        def alto(self, whp_bar):
            return whp_bar > self.topo
    """
  ran = run_script(code, vessel_table(pascals))
  expect ran.exit == 1
  expect ran.out == """
    a.py:5: compares psi with bar
        return whp_bar > self.topo
      `whp_bar` is bar
        a.py:5: whp_bar has the suffix _bar
      `self.topo` is psi
        a.py:3: self.topo = pmta_psi
        a.py:3: pmta_psi has the suffix _psi
      suggestion: multiply `self.topo` by 1 / PSI_PER_BAR
        that factor is exactly 8896443230521/129032000000000, or about 0.0689476

    1 clash in 1 script

    """
}
