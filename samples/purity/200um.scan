# DNA. The baseline has drifted down by 0.01.
pathlength_um 200
230 0.231
260 0.490
280 0.259
330 -0.010
340 -0.011
350 -0.009
end
