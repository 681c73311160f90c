"""Checks a riser's pressure, and adds up the day's production."""
SEAWATER_KG_M3 = 1025


def hydrostatic(depth):
    return SEAWATER_KG_M3 * 9.81 * depth / 1e5


def is_overloaded(wellhead_bar, water_depth_m, rating_psi):
    limit = 0.9 * rating_psi
    pressure = wellhead_bar + hydrostatic(water_depth_m)
    return pressure > limit


def production_m3d(wells_bpd):
    return sum(wells_bpd) / 6.2898
