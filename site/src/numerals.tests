import ./rules/results { Celsius, Watts }

expect rounded(-1.26, 1) == "−1.3" and rounded(-0.04, 1) == "0.0" and rounded(40.6, 0) == "41"
expect rounded(-0.5, 0) == "−1" and rounded(-0.0, 0) == "0" and rounded(-10.0, 0) == "−10"
expect exact(Celsius.units(-14)) == "−1.4" and exact(Watts.units(50)) == "0.50"
expect with_commas(-1130) == "−1,130" and with_commas(0) == "0"
