expect length_text(Real(2).sqrt(), 150) == "212.132"
expect length_text(Real(2).sqrt(), 0.15) == "0.212132"
expect length_text(Real.ratio(-2, 3), 0.000001) == "-0.00000066667"
expect length_text(Real(2).sqrt(), 9_000_000_000_000) == "12727922061357.855"
expect length_text(Real.ratio(-1, 1_000_000), 100) == "0.000"
