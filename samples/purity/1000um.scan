# DNA. The baseline has drifted up by 0.05, and the peak is too strong for this pathlength.
pathlength_um 1000
230 1.250
260 2.550
280 1.400
330 0.051
340 0.049
350 0.050
end
