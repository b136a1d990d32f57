expect length_text(Real(2).sqrt(), 150) == "212.132"
expect length_text(Real(2).sqrt(), 0.15) == "0.212132"
expect length_text(Real.ratio(-2, 3), 0.000001) == "-0.00000066667"
expect length_text(Real(2).sqrt(), 9_000_000_000_000) == "12727922061357.855"
expect length_text(Real.ratio(-1, 1_000_000), 100) == "0.000"
expect area_text(Real.ratio(1, 3), 150) == "7500.000"
expect area_text(Real.ratio(1, 3), 0.1) == "0.003333"
expect area_text(Real.ratio(1, 3), 9_000_000_000_001) == "27000000000006000000000000.333"
