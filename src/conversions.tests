import ./labels
import ./main { run_script }
import ./samples { clashes, pascals, sample_table, vessel_table }

fn unit_of(known: UnitTable, name: Str) -> Unit {
  labels.of_value(known, name)?.unit else panic("the name has a suffix")
}

fn factor(from: Str, to: Str, more: Str = "") -> Text? {
  known = sample_table(more)
  python_text(try find(known, unit_of(known, from), unit_of(known, to)))
}

test "conversions are inverted, raised and chained" {
  expect factor("_bar", "_psi") == "PSI_PER_BAR"
  expect factor("_psi", "_bar") == "1 / PSI_PER_BAR"
  expect factor("_ft2", "_m2") == "M_PER_FT ** 2"
  expect factor("_m3h", "_bpd") == "BBL_PER_M3 * HOURS_PER_DAY"
  expect factor("_psi", "_pa") == "PA_PER_BAR / PSI_PER_BAR"
  expect factor("_bar", "_m") is none
}

test "a conversion is named once, however often it's taken" {
  expect factor("_odd", "_bar", "suffix _odd = Pa*psi/bar") == "1 / (PSI_PER_BAR * PA_PER_BAR)"
}

test "an alias is seen through, but a conversion of another kind isn't borrowed" {
  expect factor("_sm3d", "_bpd", "unit sm3d = m^3/d\nsuffix _sm3d = sm3d") == "BBL_PER_M3"
  expect factor("_kpa", "_pa", "unit L = 0.001 m^3\nconversion L_PER_M3 = L/m^3") is none
}

test "every suggestion has the exact ratio, and applying it removes the clash" {
  known = sample_table()
  var suggested = 0
  for from in known.suffixes {
    for to in known.suffixes {
      steps = find(known, from.unit, to.unit) else continue
      if steps.is_empty() { continue }
      var value = Fraction.whole(1)
      for step in steps {
        conversion = known.constants.get(step.name) else panic("it's in the table")
        value = value.times(conversion.value.power(step.exponent) else panic("a whole power"))
      }

      expect known.units.ratio(from.unit, to.unit) == value
      expect clashes("a{to.text} + b{from.text}").size == 1
      expect clashes("a{to.text} + b{from.text} * ({python_text(steps)})") == []
      suggested += 1
    }
  }

  // The ordered pairs of 4 pressures, 3 times, 3 rates, and 2 lengths, areas and volumes.
  expect suggested == 12 + 6 + 6 + 2 + 2 + 2
}

test "with no known conversion, the report says what the table lacks or that there's none" {
  ran = run_script("a_pa + b_kpa\na_m + b_bar\na_bar ** 0.5 + b_pa ** 0.5")
  expect ran.exit == 1
  expect ran.out.contains("add `conversion NAME = Pa/kPa` to the table, and multiply `b_kpa`")
  expect ran.out.contains("that factor is exactly 1000\n")
  expect ran.out.contains("no conversion exists, since these measure different things")
  expect ran.out.contains("multiply `b_pa ** 0.5` by 1 / PA_PER_BAR ** (1 / 2)\n")
}

test "a conversion that's suggested for a root is one that the table takes" {
  ran = run_script("a_pa ** 0.5 + b_kpa ** 0.5\na_pa ** 1.852 + b_kpa ** 1.852")
  expect ran.exit == 1
  advice = "add `conversion NAME = Pa/kPa` to the table, and multiply"
  expect ran.out.contains("{advice} `b_kpa ** 0.5` by NAME ** (1 / 2)\n")
  expect ran.out.contains("{advice} `b_kpa ** 1.852` by NAME ** (463 / 250)\n")
}

test "a conversion isn't suggested for the table if a plain factor would become it" {
  ran = run_script("a_psi + 0.9 * b_kpa * 6.895")
  expect ran.exit == 1
  expect ran.out.contains("  suggestion: multiply `0.9 * b_kpa * 6.895` by 0.145038\n")
}

test "but it is if that number is already read as it, or isn't a factor" {
  ran = run_script("{each("a_kpa = a_bar * 100", "a_bar > 100")}\nb_kpa + b_bar")
  expect ran.exit == 1
  expect ran.out.contains("add `conversion NAME = kPa/bar` to the table")
}

test "a conversion that the table lacks is a line to add, and two kinds have none" {
  code = """
    x = a_pa + b_kpa
    y = prof_m + whp_bar
    """
  ran = run_script(code, vessel_table(pascals))
  expect ran.exit == 1
  expect ran.out == """
    a.py:1: adds kPa to Pa
        x = a_pa + b_kpa
      `a_pa` is Pa
        a.py:1: a_pa has the suffix _pa
      `b_kpa` is kPa
        a.py:1: b_kpa has the suffix _kpa
      suggestion: add `conversion NAME = Pa/kPa` to the table, and multiply `b_kpa` by NAME
        that factor is exactly 1000

    a.py:2: adds bar to m
        y = prof_m + whp_bar
      `prof_m` is m
        a.py:2: prof_m has the suffix _m
      `whp_bar` is bar
        a.py:2: whp_bar has the suffix _bar
      no conversion exists, since these measure different things

    2 clashes in 1 script

    """
}
