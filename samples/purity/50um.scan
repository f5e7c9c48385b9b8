# DNA. The baseline has drifted up by 0.002.
pathlength_um 50
230 0.062
260 0.128
280 0.069
330 0.001
340 0.002
350 0.003
end
