# Base units
unit kg
unit m
unit s

# Every other unit is an exact amount of those above it.
unit ft = 0.3048 m
unit in = 1/12 ft
unit min = 60 s
unit h = 60 min
unit d = 24 h
unit lb = 0.45359237 kg
unit N = kg*m/s^2
unit lbf = 9.80665 lb*m/s^2
unit Pa = N/m^2
unit kPa = 1000 Pa
unit bar = 100 kPa
unit psi = lbf/in^2
unit kgfcm2 = 98066.5 Pa
unit bbl = 42 * 231 in^3

# The longest suffix that fits a name gives its unit.
suffix _m = m
suffix _ft = ft
suffix _m2 = m^2
suffix _ft2 = ft^2
suffix _s = s
suffix _h = h
suffix _days = d
suffix _kg = kg
suffix _pa = Pa
suffix _kpa = kPa
suffix _bar = bar
suffix _psi = psi
suffix _kgfcm2 = kgfcm2
suffix _m3 = m^3
suffix _bbl = bbl
suffix _m3d = m^3/d
suffix _m3h = m^3/h
suffix _bpd = bbl/d
suffix _m_s = m/s
suffix _kg_m3 = kg/m^3
suffix _psi_ft = psi/ft

# A conversion's value follows from its unit. One that's written here is checked.
conversion PSI_PER_BAR = 14.5038 psi/bar
conversion PA_PER_BAR = Pa/bar
conversion KGFCM2_PER_BAR = kgfcm2/bar
conversion M_PER_FT = 0.3048 m/ft
conversion BBL_PER_M3 = 6.2898 bbl/m^3
conversion HOURS_PER_DAY = 24 h/d
conversion SECONDS_PER_MINUTE = 60 s/min
conversion SECONDS_PER_HOUR = 3600 s/h
conversion SECONDS_PER_DAY = 86400 s/d

constant G = 9.80665 m/s^2
