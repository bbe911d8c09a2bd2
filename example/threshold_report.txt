Ignore 14 of 400 channels on 2027-01-08, in 3 ranges.
Transmitters: 4 kept, 1 inactive, 1 too far, 0 too weak, 1 in doubt.
Threshold: -150.0 dBW/m2.

19 (419 to 420 MHz)
  19 harmonic 2, folded: line 5, 190.1 MHz, license L2 (Ridge Taxis), site S1 (Pine Ridge), 20.0 km, -143.0 dBW/m2

166-171 (566 to 572 MHz)
  166-171 direct: line 2, 569 MHz, license L1 (Valley TV), site S2 (Lake Tower), 55.6 km, -62.8 dBW/m2

393-399 (793 to 800 MHz)
  396-399 direct: line 4, 801.5 MHz, license L3 (Lake Mobile), site S2 (Lake Tower), 55.6 km, -78.8 dBW/m2
  393-399 folded: line 4, 801.5 MHz, license L3 (Lake Mobile), site S2 (Lake Tower), 55.6 km, -78.8 dBW/m2

For review:
  line 8, 462.55 MHz, license L2 (Ridge Taxis), site S4 (Quarry)
    the site has no coordinates
    not flagged, but would spoil 62
